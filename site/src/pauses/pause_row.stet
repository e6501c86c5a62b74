// One pause or request, with what the user can do about it.
import avatar { Avatar }
import locale
import time { Date }
import widgets/dialog
import ../../../src/pauses { Listed }

pub view PauseRow(circle_id: Str, today: Date, pause: Listed) {
  <li>
    <Avatar name={pause.name.plain}/>
    <div>
      <strong>{pause.name.told_apart}</strong>
      " "
      <StatusBadge pause={pause} today={today}/>
      <small>{describe_days(pause.first, pause.last, today)}</small>
      if pause.may_answer and pause.is_mine and pause.first <= today {
        <small>"You can only grant yourself the days from tomorrow on."</small>
      } else if pause.status is :asked and pause.first < today {
        <small>"Only the days from today on can be granted."</small>
      }
      if not pause.reason.is_blank() { <q>{pause.reason}</q> }
    </div>
    if pause.may_answer {
      <span class="actions">
        <button
          class="small primary"
          on.click={await Server.pauses.approve(circle_id, pause.person_id, pause.id)}
        >
          "Grant"
        </button>
        <button
          class="small ghost"
          on.click={await Server.pauses.decline(circle_id, pause.person_id, pause.id)}
        >
          "Decline"
        </button>
      </span>
    } else if pause.may_end {
      <EndButton circle_id={circle_id} pause={pause}/>
    }
  </li>
}

view StatusBadge(pause: Listed, today: Date) {
  match pause.status {
    :asked if not pause.may_answer => <span class="badge warning">"Not granted yet"</span>
    :declined => <span class="badge danger">"Declined"</span>
    :granted if pause.first <= today => <span class="badge">"Paused now"</span>
    else => {}
  }
}

view EndButton(circle_id: Str, pause: Listed) {
  fn end() {
    if pause.status is :granted {
      detail: Text = if pause.is_mine {
        "The streak will need you on the days that are left of it, including today if it has begun."
      } else {
        "Today doesn't change. The streak will need {pause.name.told_apart} on the pause's later days."
      }

      if not await dialog.confirm("End this pause?", detail, accept: "End the pause") { return }
    }

    await Server.pauses.end(circle_id, pause.person_id, pause.id)
  }

  <button class="small" on.click={await end()}>
    match pause.status {
      :asked => "Withdraw"
      :declined => "Dismiss"
      :granted => "End"
    }
  </button>
}

fn describe_days(first: Date, last: Date, today: Date) -> Text {
  (start, end) = (short_date(first, today), short_date(last, today))
  if first == last {
    "{start} · 1 day"
  } else {
    "{start} to {end} · {time.days_between(first, last) + 1} days"
  }
}

fn short_date(day: Date, today: Date) -> Text {
  locale.date(day, if day.year == today.year { :month_and_day } else { :medium })
}
