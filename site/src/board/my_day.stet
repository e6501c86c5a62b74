// The user's own check-in, and the spare days that they've earned.
import calls
import icons { Icon }
import storage
import time { Date }
import widgets/toasts
import ../../../share/spare_days { Savings, check_ins_per_spare_day }
import ../../../src/board { MemberToday }
import ../../../src/check_ins
import ../layout { Field }
import ../marks { StandingMark }

// Its children go under the spare days.
pub view MyDay(circle_id: Str, today: Date, me: MemberToday, children: view()) {
  <div class="card stack">
    <hgroup>
      <p class="eyebrow">"Your habit"</p>
      <h2>{me.habit}</h2>
    </hgroup>
    if me.entry.standing is :paused {
      <p class="muted">
        "You're paused, so nobody is waiting. A check-in still counts toward a spare day."
      </p>
    }
    <CheckIn circle_id={circle_id} today={today} is_done={me.entry.standing is :checked_in}/>
    <PunchCard savings={me.savings}/>
    children()
  </div>
}

view CheckIn(circle_id: Str, today: Date, is_done: Bool) {
  // The board turns over at midnight, which someone who is typing or trying again may not notice.
  // The tab keeps this, since they may reload first.
  live begun_on =
    storage.slot<Date?>("begun {circle_id}", none, area: :session, shows_notice: false)

  if is_done {
    <div class="done" on.mount={@begun_on.set(none)}>
      <StandingMark standing={:checked_in}/>
      <strong>"Done for today"</strong>
      <button class="link" on.click={await Server.check_ins.undo(circle_id, today)}>"Undo"</button>
    </div>
    return
  }

  <form
    on.submit={
      is_late = (@begun_on.value else today) != today
      @begun_on.set(today)
      if is_late {
        fail calls.invalid(
          "You began this on a day that's now over. Press again to count it for today."
        )
      }

      has_earned = await Server.check_ins.add(circle_id, today, form)

      // If the answer has come after midnight, this is now the next day's form.
      @begun_on.set(none)
      form.reset()
      if has_earned {
        toasts.show("That's seven. You've earned a spare day!", kind: :success)
      }
    }
  >
    <Field
      label="A note for your friends (optional)"
      name="note"
      autocomplete="off"
      on.input={if @begun_on.value is none { @begun_on.set(today) }}
    />

    // The rest of a double click would count before the warning could be read.
    <button
      class="primary check-in"
      on.click={if event.click_count > 1 { event.prevent_default() }}
    >
      <Icon name={icons.check}/>"Check in"
    </button>
  </form>
}

view PunchCard(savings: Savings) {
  <div class="punch-card">
    <p class="balance">
      <Icon name={icons.ticket}/>
      "{savings.spare_days().with_noun("spare day", "spare days")} to give"
    </p>
    <div class="holes" aria-hidden="true">
      for hole in 1..=check_ins_per_spare_day {
        <span class.punched={hole <= savings.progress()}>"{hole}"</span>
      }
    </div>
    <small>
      "{savings.check_ins_to_go().with_noun("more check-in earns", "more check-ins earn")} the next."
    </small>
  </div>
}
