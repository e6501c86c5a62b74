// How long the streak has lasted, and the last two weeks of it.
import icons { Icon }
import locale
import time { Date }
import ../../../src/board { Board, RecentDay }
import ../marks { DayMark }
import ../wording { day_verdict }

pub view StreakBanner(board: Board) {
  live streak = board.streak

  <div class="card banner" class.on-the-line={@streak.is_on_the_line}>
    <div class="count">
      <Icon name={icons.flame} class="flame"/>
      <p class="length">"{@streak.days}"</p>
      <div>
        <p class="unit">
          if @streak.days == 1 { "day together" } else { "days together" }
        </p>
        <p class="caption">
          if @streak.if_rescued is some(days) {
            if @streak.is_on_the_line { "On the line. " }
            "A rescue makes it {days}."
          } else if @streak.best == 0 {
            "It starts when everyone checks in."
          } else if @streak.best == @streak.days {
            "Your longest streak yet."
          } else {
            "Your record is {@streak.best.with_noun("day", "days")}."
          }
        </p>
      </div>
    </div>
    <ol class="recent" aria-label="Recent days">
      for day in board.recent_days { <Recent day={day} today={board.today}/> }
    </ol>
  </div>
}

view Recent(day: RecentDay, today: Date) {
  live is_today = day.date == today
  live verdict = day_verdict(day.outcome, day.has_cover, @is_today)
  live description: Text = "{locale.date(day.date, :month_and_day)}: {@verdict}"

  <li data-tip={@description} aria-current={if @is_today { "date" }}>
    <DayMark outcome={day.outcome} has_cover={day.has_cover} is_today={@is_today}/>
    <span aria-hidden="true">{locale.date(day.date, :short_weekday)}</span>
    <span class="sr-only">{@description}</span>
  </li>
}
