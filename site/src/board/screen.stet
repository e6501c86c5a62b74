// A circle's board, which is where its members come each day.
import locale
import ../../../src/board
import ../../../src/circles
import ../../../src/covers
import ../../../src/offers
import ../circle_layout { CircleLayout }
import ./away_notice { AwayNotice }
import ./email_switch { EmailSwitch }
import ./my_day { MyDay }
import ./my_offer { OfferSection }
import ./rescue_panel { RescuePanel }
import ./streak_banner { StreakBanner }
import ./today_list { TodayList }

view BoardScreen(circle_id: Text) at "/circles/{circle_id}" in CircleLayout {
  live circle = await Server.circles.about(circle_id)
  live shown = await Server.board.show(circle_id)
  live yesterday = await Server.covers.yesterday(circle_id)
  live offer = await Server.offers.mine(circle_id)

  <title>"{@circle.name} · Today"</title>
  <header>
    <hgroup>
      <h1>{@circle.name}</h1>
      <p>{locale.date(@shown.today, :full)}</p>
    </hgroup>
  </header>
  <StreakBanner board={@shown}/>

  // The key closes an open dialog at midnight, when it would come to mean another day.
  <RescuePanel
    key={@yesterday.date}
    circle_id={circle_id}
    yesterday={@yesterday}
    is_on_the_line={@shown.streak.is_on_the_line}
  />
  <AwayNotice circle_id={circle_id} board={@shown} is_organizer={@circle.is_organizer}/>
  if @shown.members.size == 1 {
    <p class="alert">
      <span>
        "It's just you so far, so nobody can cover you. "
        <a href="/circles/{circle_id}/members">"Invite a friend"</a>
      </span>
    </p>
  }
  <div class="board">
    if @shown.members.first_where(member => member.entry.is_me) is some(me) {
      <MyDay circle_id={circle_id} today={@shown.today} me={me}>
        <OfferSection circle_id={circle_id} zone_name={@circle.zone_name} offer={@offer}>
          <EmailSwitch circle_id={circle_id} is_on={@offer.wants_email}/>
        </OfferSection>
      </MyDay>
    }
    <TodayList circle_id={circle_id} board={@shown} zone_name={@circle.zone_name}/>
  </div>
}
