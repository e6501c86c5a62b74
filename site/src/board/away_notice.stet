// Says that the organizer is away, and lets a member take over.
import widgets/dialog { Dialog }
import widgets/toasts
import ../../../src/board { Board }
import ../../../src/roster

pub view AwayNotice(circle_id: Str, board: Board, is_organizer: Bool) {
  var is_confirming = false
  live has_checked_in = board.members.any(it => it.entry.is_me and it.entry.standing is :checked_in)

  if board.away_organizer is some(name) {
    <section class="card calls-for-answer away">
      <hgroup>
        if is_organizer {
          <h2>"You've been away"</h2>
          <p>
            "You haven't checked in for three days or more. Until you do, a friend can take over as organizer."
          </p>
        } else {
          <h2>"The organizer is away"</h2>
          <p>
            "{name} hasn't checked in for three days or more. Anyone who has checked in today can take over."
          </p>
        }
      </hgroup>
      if @has_checked_in {
        <button on.click={@is_confirming = true}>"Take over"</button>
      }
    </section>
  }

  // This stays open if the organizer comes back meanwhile, so that the member hears why it's too
  // late.
  if @is_confirming {
    <TakeoverDialog circle_id={circle_id} on.close={@is_confirming = false}/>
  }
}

view TakeoverDialog(circle_id: Str, on.close) {
  <Dialog aria-label="Take over as organizer" on.close={on.close()}>
    <form
      on.submit={
        await Server.roster.take_over(circle_id)
        toasts.show("You're now the organizer.", kind: :success)
        on.close()
      }
    >
      <h2>"Take over as organizer?"</h2>
      <p class="muted">
        "You'll admit members and grant pauses. The old organizer stays a member, and no day, pause or spare day changes."
      </p>
      <footer>
        <button type="button" on.click={on.close()}>"Cancel"</button>
        <button class="primary">"Become the organizer"</button>
      </footer>
    </form>
  </Dialog>
}
