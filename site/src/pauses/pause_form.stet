// The form on which the organizer grants a pause, and anyone else asks for one.
import time { Date }
import ../../../src/circles { About }
import ../../../src/pauses
import ../../../src/roster { ListedMember }
import ../layout { Field }

pub view PauseForm(circle_id: Str, circle: About, members: [ListedMember]) {
  if circle.is_organizer {
    <GrantForm circle_id={circle_id} today={circle.today} members={members}/>
  } else {
    // allow(unchecked-edit): This adds a pause, and replaces nothing.
    <form
      class="card"
      on.submit={
        await Server.pauses.ask(circle_id, form)
        form.reset()
      }
    >
      <h2>"Ask for a pause"</h2>
      <PlanFields today={circle.today}/>
      <button class="primary">"Ask the organizer"</button>
    </form>
  }
}

view GrantForm(circle_id: Str, today: Date, members: [ListedMember]) {
  var chosen_id = ""
  live is_for_friend = members.any(member => member.id == @chosen_id and not member.is_me)

  // allow(unchecked-edit): This adds a pause, and replaces nothing.
  <form
    class="card"
    on.submit={
      await Server.pauses.grant(circle_id, form)
      form.reset()
      @chosen_id = ""
    }
  >
    <h2>"Grant a pause"</h2>
    <label>
      "Who"
      <select name="person_id" required on.change={@chosen_id = value}>
        <option value="">"Choose a member"</option>
        for member in members {
          <option value={member.id}>{member.name.told_apart}</option>
        }
      </select>
    </label>
    <PlanFields today={today} suggested={if @is_for_friend { today } else { today.plus_days(1) }}/>
    <button class="primary">"Grant the pause"</button>
  </form>
}

view PlanFields(today: Date, suggested: Date? = none) {
  <Field label="First day" name="first" type="date" min={today} value={suggested} required/>
  <Field label="Last day" name="last" type="date" min={today} required/>
  <div>
    <label>
      "Reason (optional)"
      <input name="reason" aria-label="Reason (optional)" autocomplete="off"/>
      <small>"The rest of the circle sees only the dates."</small>
    </label>
  </div>
}
