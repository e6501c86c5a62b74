// A circle's pauses, and the requests for them.
import ../../../src/circles
import ../../../src/pauses
import ../../../src/roster
import ../circle_layout { CircleLayout }
import ./pause_form { PauseForm }
import ./pause_row { PauseRow }

view PausesScreen(circle_id: Text) at "/circles/{circle_id}/pauses" in CircleLayout {
  live circle = await Server.circles.about(circle_id)
  live listed = await Server.pauses.list(circle_id)
  live people = await Server.roster.list(circle_id)
  live granted = @listed.filter(pause => pause.status is :granted)
  live requests = @listed.filter(pause => pause.status is not :granted)

  <title>"{@circle.name} · Pauses"</title>
  <header>
    <hgroup>
      <h1>"Pauses"</h1>
      <p>"While someone is paused, the streak goes on without them. It costs no spare days."</p>
    </hgroup>
  </header>
  <div class="with-aside">
    <div class="stack">
      if not @requests.is_empty() {
        <section class="card stack" class.calls-for-answer={@circle.pause_requests > 0}>
          <h2>"Requests"</h2>
          <ul class="list requests">
            for pause in @requests {
              <PauseRow circle_id={circle_id} today={@circle.today} pause={pause}/>
            }
          </ul>
        </section>
      }
      <section class="card stack">
        <h2>"Now and coming up"</h2>
        if @granted.is_empty() {
          <p class="empty">"Nobody has a pause planned."</p>
        } else {
          <ul class="list granted">
            for pause in @granted {
              <PauseRow circle_id={circle_id} today={@circle.today} pause={pause}/>
            }
          </ul>
        }
      </section>
    </div>
    <PauseForm circle_id={circle_id} circle={@circle} members={@people.members}/>
  </div>
}
