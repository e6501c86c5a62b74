// Who is in a circle, and how others get in.
import ../../../src/circles
import ../../../src/roster
import ../circle_layout { CircleLayout }
import ./admission { Applicants, InviteCard }
import ./member_list { MemberList }
import ./settings_card { SettingsCard }

view MembersScreen(circle_id: Text) at "/circles/{circle_id}/members" in CircleLayout {
  live circle = await Server.circles.about(circle_id)
  live people = await Server.roster.list(circle_id)

  <title>"{@circle.name} · Members"</title>
  <header>
    <hgroup><h1>"Members"</h1><p>{@circle.name}</p></hgroup>
  </header>
  <div class="with-aside">
    <div class="stack">
      if not @people.applicants.is_empty() {
        <Applicants circle_id={circle_id} applicants={@people.applicants}/>
      }
      <MemberList
        circle_id={circle_id}
        members={@people.members}
        may_manage={@circle.is_organizer}
      />
    </div>
    <div class="stack">
      <InviteCard
        circle_id={circle_id}
        code={@people.invite_code}
        may_replace={@circle.is_organizer}
      />
      if @people.members.first_where(member => member.is_me) is some(me) {
        <SettingsCard
          circle_id={circle_id}
          circle={@circle}
          me={me}
          is_alone={@people.members.size == 1}
        />
      }
    </div>
  </div>
}
