// The first screen lists the user's circles, and those that they're waiting to join.
import icons { Icon }
import locale
import ../../src/circles { Summary }
import ../../src/invitations { Awaited }
import ./layout { HomeLayout }

view HomeScreen() at "/" in HomeLayout {
  live mine = await Server.circles.mine()
  live awaited = await Server.invitations.awaited()

  <title>"Your circles · Spare Days"</title>
  <header>
    <h1>"Your circles"</h1>
    <a class="button" class.primary={@mine.is_empty()} href="/new">
      <Icon name={icons.plus}/>"Start a circle"
    </a>
  </header>
  if @mine.is_empty() and @awaited.is_empty() {
    <div class="empty">
      <Icon name={icons.users}/>
      <h2>"A streak is better with company"</h2>
      <p>
        "Start a circle and send its link to a few friends, or open a link that one of them sent you."
      </p>
    </div>
  }
  <div class="circles">
    for circle in @mine { <CircleCard circle={circle}/> }
    for request in @awaited { <AwaitedCard request={request}/> }
  </div>
}

view CircleCard(circle: Summary) {
  <a class="card circle" href="/circles/{circle.id}">
    <hgroup><h2>{circle.name}</h2><p>{locale.list(circle.member_names)}</p></hgroup>
    <p class="days"><Icon name={icons.flame}/>{circle.streak.days.with_noun("day", "days")}</p>
    <div class="row">
      if circle.streak.if_rescued is not none {
        <span class="badge danger">"Yesterday needs a rescue"</span>
      }
      if circle.is_my_turn {
        <span class="badge warning">"You haven't checked in"</span>
      } else if circle.missing > 0 {
        <span class="badge">"Waiting for {circle.missing.with_noun("friend", "friends")}"</span>
      } else {
        <span class="badge success">"Nobody is missing today"</span>
      }
    </div>
  </a>
}

view AwaitedCard(request: Awaited) {
  <div class="card circle awaited">
    <h2>{request.circle.name}</h2>
    <p class="muted">"Waiting for {request.circle.organizer} to let you in."</p>
    <button class="small" on.click={await Server.invitations.withdraw(request.circle_id)}>
      "Withdraw my request"
    </button>
  </div>
}
