// The circle's invitation link, and the people who have used it.
import avatar { Avatar }
import browser
import icons { Icon }
import widgets/dialog
import widgets/toasts
import ../../../src/invitations
import ../../../src/roster { Applicant }

pub view InviteCard(circle_id: Str, code: Str, may_replace: Bool) {
  var site_address = ""
  live link: Text = "{@site_address}/join/{code}"

  fn copy_link() {
    if await Clipboard.write(@link) {
      toasts.show("The link is copied.", kind: :success)
    } else {
      toasts.show("The link couldn't be copied. Select it and copy it yourself.", kind: :warning)
    }
  }

  fn replace_link() {
    if await dialog.confirm(
      "Replace the link?",
      detail: "The old one will stop working.",
      accept: "Replace",
    ) {
      await Server.invitations.replace_link(circle_id)
    }
  }

  <section class="card stack" on.mount={@site_address = window.origin}>
    <hgroup>
      <h2>"Invite a friend"</h2>
      <p>"Anyone with this link can ask to join. The organizer decides."</p>
    </hgroup>
    <input aria-label="Invitation link" readonly value={@link}/>
    <div class="row">
      <button on.click={await copy_link()}><Icon name={icons.link}/>"Copy link"</button>
      if may_replace {
        <button class="ghost" on.click={await replace_link()}>"Replace link"</button>
      }
    </div>
  </section>
}

pub view Applicants(circle_id: Str, applicants: [Applicant]) {
  <section class="card stack calls-for-answer">
    <hgroup>
      <h2>"Asking to join"</h2>
      <p>"Whoever you admit starts tomorrow, and is paused for today."</p>
    </hgroup>
    <ul class="list">
      for applicant in applicants {
        <ApplicantRow circle_id={circle_id} applicant={applicant}/>
      }
    </ul>
  </section>
}

view ApplicantRow(circle_id: Str, applicant: Applicant) {
  <li>
    <Avatar name={applicant.name}/>
    <div>
      <strong>{applicant.name}</strong>
      <small>{applicant.habit}</small>
      <small>{applicant.email}</small>
    </div>
    <span class="actions">
      <button
        class="small primary"
        on.click={await Server.invitations.admit(circle_id, applicant.id)}
      >
        "Admit"
      </button>
      <button
        class="small ghost"
        on.click={await Server.invitations.decline(circle_id, applicant.id)}
      >
        "Decline"
      </button>
    </span>
  </li>
}
