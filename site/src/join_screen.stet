// Where an invitation's link leads.
import ../../src/invitations
import ./layout { Field, HomeLayout }
import ./wording { zone_label }

view JoinScreen(code: Text) at "/join/{code}" in HomeLayout {
  live invitation = await Server.invitations.open(code)
  live circle = @invitation.circle

  <title>"Join {@circle.name}"</title>
  <div class="card stack lone-card">
    <hgroup>
      <p class="eyebrow">"You're invited to"</p>
      <h1>{@circle.name}</h1>
      <p>
        "{@circle.size.with_noun("member", "members")}, organized by {@circle.organizer}. Days end at midnight in {zone_label(@circle.zone_name)}."
      </p>
    </hgroup>
    match @invitation.progress {
      :not_asked => <AskForm code={code} organizer={@circle.organizer}/>
      :waiting => <p class="alert" role="status">
        "You've asked to join. Now {@circle.organizer} has to let you in."
      </p>
      :admitted(id) => <a class="button primary" href="/circles/{id}">
        "You're in. Go to the board"
      </a>
    }
  </div>
}

view AskForm(code: Str, organizer: Str) {
  <form on.submit={await Server.invitations.ask(code, form)}>
    <Field label="Your daily habit" name="habit" placeholder="Read ten pages" required autofocus/>
    <p class="muted">
      "Pick something that you can do even on a bad day. {organizer} will see it, with your name and email address."
    </p>
    <button class="primary">"Ask to join"</button>
  </form>
}
