// A circle's calendar.
import icons { Icon }
import locale
import time { Date, YearMonth }
import ../../../src/calendar
import ../../../src/circles
import ../circle_layout { CircleLayout }
import ./carried_table { CarriedTable }
import ./day_details { DayDetails }
import ./month_grid { MonthGrid }

view CalendarScreen(
  circle_id: Text,
  edit month: YearMonth? = none,
) at "/circles/{circle_id}/calendar" in CircleLayout {
  live circle = await Server.circles.about(circle_id)
  live shown = await Server.calendar.month(circle_id, @month)
  live pairs = await Server.calendar.carried(circle_id)
  var picked: Date? = none
  live selected = @picked else @circle.today

  <title>"{@circle.name} · Calendar"</title>
  <header>
    <hgroup><h1>{locale.date(@shown.first_day, :month_and_year)}</h1><p>{@circle.name}</p></hgroup>
    <div class="actions">
      <button
        class="icon"
        aria-label="Previous month"
        disabled={@shown.previous is none}
        on.click={@month = @shown.previous}
      >
        <Icon name={icons.chevron_left}/>
      </button>
      <button
        class="icon"
        aria-label="Next month"
        disabled={@shown.next is none}
        on.click={@month = @shown.next}
      >
        <Icon name={icons.chevron_right}/>
      </button>
    </div>
  </header>
  <div class="with-aside">
    <MonthGrid month={@shown} today={@circle.today} selected={@selected} on.pick={@picked = value}/>
    if @shown.days.first_where(day => day.date == @selected) is some(day) {
      <DayDetails day={day} today={@circle.today}/>
    } else {
      <p class="card muted">"Pick a day to see how it went."</p>
    }
  </div>
  <CarriedTable pairs={@pairs}/>
}
