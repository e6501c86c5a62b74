// What each member did on the day that's picked.
import locale
import time { Date }
import ../../../src/calendar { Day }
import ../../../src/journal { Entry }
import ../marks { StandingMark }
import ../wording { offer_remark }

pub view DayDetails(day: Day, today: Date) {
  <section class="card stack details" aria-live="polite">
    <h2>"{locale.date(day.date, :weekday)}, {locale.date(day.date, :month_and_day)}"</h2>
    if day.entries.is_empty() {
      <p class="muted">
        if day.date > today {
          "Nobody has a pause planned."
        } else {
          "The circle hadn't begun yet."
        }
      </p>
    } else {
      <ul class="list">
        for entry in day.entries {
          <li>
            <StandingMark standing={entry.standing}/>
            <div>
              <strong>{entry.name}</strong>
              <small>{describe(entry, is_today: day.date == today)}</small>
              if not entry.note.is_blank() { <q>{entry.note}</q> }
            </div>
          </li>
        }
      </ul>
    }
  </section>
}

fn describe(entry: Entry, is_today: Bool) -> Text {
  if entry.checked_in_at is some(at) { return "Checked in at {locale.moment_time(at)}" }
  if entry.covered_by is some(giver) { return "Covered by {giver}{offer_remark(entry)}" }
  if entry.standing is :paused { return "Paused" }
  if is_today { "Not yet" } else { "Missed" }
}
