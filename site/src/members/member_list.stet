// The circle's members, and what the organizer can do with each.
import avatar { Avatar }
import icons { Icon }
import locale
import widgets/dialog
import widgets/menus { Menu, MenuItem }
import ../../../src/roster { ListedMember }

pub view MemberList(circle_id: Str, members: [ListedMember], may_manage: Bool) {
  <section class="card stack">
    <h2>"In the circle"</h2>
    <ul class="list members">
      for member in members {
        <li>
          <Avatar name={member.name.plain}/>
          <div>
            <strong>{member.name.plain}</strong>
            <small>"{member.habit} · joined {locale.date(member.since)}"</small>
          </div>
          if member.is_organizer { <span class="badge primary">"Organizer"</span> }
          if may_manage and not member.is_me { <MemberMenu circle_id={circle_id} member={member}/> }
        </li>
      }
    </ul>
  </section>
}

view MemberMenu(circle_id: Str, member: ListedMember) {
  fn hand_over() {
    detail = "You'll be an ordinary member, and only they can hand it back."
    if await dialog.confirm(
      "Make {member.name.told_apart} the organizer?",
      detail,
      accept: "Hand over",
    ) {
      await Server.roster.hand_over(circle_id, member.id)
    }
  }

  fn remove() {
    detail = "The streak won't need them from today. Their earlier days stay as they are."
    if await dialog.confirm(
      "Remove {member.name.told_apart}?",
      detail,
      accept: "Remove",
      is_destructive: true,
    ) {
      await Server.roster.remove(circle_id, member.id)
    }
  }

  <Menu class="icon ghost" aria-label="Manage {member.name.plain}">
    view label() { <Icon name={icons.ellipsis}/> }
    <MenuItem on.click={await hand_over()}>"Make organizer"</MenuItem>
    <MenuItem on.click={await remove()}>"Remove from circle"</MenuItem>
  </Menu>
}
