// A month of days, each with how it went and who covered whom.
import locale
import time { Date }
import ../../../src/calendar { Day, Month }
import ../../../src/ledger { Standing }
import ../marks { DayMark }
import ../wording { day_verdict, offer_remark }

pub view MonthGrid(month: Month, today: Date, selected: Date, on.pick: Date) {
  live week_start = locale.first_weekday()
  live blanks = (month.first_day.weekday() - @week_start).floor_mod(7)

  <div class="stack">
    <div class="month">
      for column in 0..7 {
        <span class="weekday" aria-hidden="true">
          {locale.weekday_name((@week_start - 1 + column) % 7 + 1, short: true)}
        </span>
      }
      for blank in 0..@blanks key blank { <span class="blank"></span> }
      for day in month.days {
        <DayCell
          day={day}
          is_today={day.date == today}
          aria-pressed={day.date == selected}
          on.click={on.pick(day.date)}
        />
      }
    </div>
    <p class="legend">
      for standing in Standing.all {
        <span><span class="dot {standing.name}"></span>{legend_label(standing)}</span>
      }
    </p>
  </div>
}

table legend_label(standing: Standing) -> Str {
  :checked_in => "Checked in"
  :covered    => "Covered"
  :paused     => "Paused"
  :missing    => "Missing"
}

view DayCell(day: Day, is_today: Bool, ...button) {
  <button
    class="plain day"
    aria-label={spoken_label(day, is_today)}
    aria-current={if is_today { "date" }}
    class.unplayed={day.outcome is none}
    class.carried={has_cover(day)}
    ...
  >
    <span class="top">
      <span class="date">"{day.date.day}"</span>
      if day.outcome is some(outcome) {
        <DayMark outcome={outcome} has_cover={has_cover(day)} is_today={is_today}/>
      }
    </span>
    for entry in day.entries {
      giver = entry.covered_by else continue
      <span class="carry">
        <span>{first_name(giver)}</span><span>"→ {first_name(entry.name)}"</span>
      </span>
    }
    <span class="dots">
      for entry in day.entries { <span class="dot {entry.standing.name}"></span> }
    </span>
  </button>
}

fn first_name(name: Str) -> Str { name.trim().cut(' ').0 }

fn has_cover(day: Day) -> Bool { day.entries.any(entry => entry.standing is :covered) }

fn spoken_label(day: Day, is_today: Bool) -> Text {
  var label = locale.date(day.date, :month_and_day)
  if day.outcome is some(outcome) {
    label += ": {day_verdict(outcome, has_cover(day), is_today)}"
  }

  for entry in day.entries {
    if entry.covered_by is some(giver) {
      label += ", {giver} covered {entry.name}{offer_remark(entry)}"
    }
  }

  label
}
