// Changing your habit or the circle's name, and leaving.
import editing { Draft }
import router
import widgets/dialog
import widgets/toasts
import ../../../src/circles { About }
import ../../../src/roster { ListedMember }
import ../layout { Field }

pub view SettingsCard(circle_id: Str, circle: About, me: ListedMember, is_alone: Bool) {
  fn leave() {
    will_close = copy is_alone  // The others may leave while the question is open.
    detail = if will_close {
      "You're its last member, so this closes the circle for good."
    } else {
      "Your earlier days stay on its calendar. To come back, you'll have to be admitted again."
    }

    if await dialog.confirm("Leave {circle.name}?", detail, accept: "Leave", is_destructive: true) {
      await Server.roster.leave(circle_id, may_close: will_close)
      router.push("/")
    }
  }

  <section class="card stack">
    <h2>"Settings"</h2>
    <HabitForm circle_id={circle_id} me={me}/>
    if circle.is_organizer { <NameForm circle_id={circle_id} circle={circle}/> }
    if circle.is_organizer and not is_alone {
      <small class="muted">"To leave this circle, first make someone else its organizer."</small>
    } else {
      <div><button class="link danger" on.click={await leave()}>"Leave this circle"</button></div>
    }
  </section>
}

view HabitForm(circle_id: Str, me: ListedMember) {
  var draft = Draft.of(me.habit)

  <form
    class="one-line"
    edits={edit @draft}
    key={circle_id}
    on.submit={
      await Server.roster.set_habit(circle_id, form)
      toasts.show("Your habit is saved.", kind: :success)
    }
  >
    <Field label="Your daily habit" value={edit @draft} required/>
    <button aria-label="Save your habit">"Save"</button>
  </form>
}

view NameForm(circle_id: Str, circle: About) {
  var draft = Draft.of(circle.name)

  <form
    class="one-line"
    edits={edit @draft}
    key={circle_id}
    on.submit={
      await Server.circles.rename(circle_id, form)
      toasts.show("The circle's name is saved.", kind: :success)
    }
  >
    <Field label="Circle name" value={edit @draft} required/>
    <button aria-label="Save the circle's name">"Save"</button>
  </form>
}
