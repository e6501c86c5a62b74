// Goes around the screens of one circle.
import icons { Icon }
import router
import ../../src/account
import ../../src/circles
import ./layout { Frame, Layout }

pub view CircleLayout(circle_id: Text, children: view()) at "/circles/{circle_id}" in Layout {
  live user_name = await Server.account.my_name()
  live circle = await Server.circles.about(circle_id)

  <Frame user_name={@user_name}>
    view links() {
      <nav aria-label={@circle.name}>
        <NavLink section="" href="/circles/{circle_id}"><Icon name={icons.sun}/>"Today"</NavLink>
        <NavLink section="calendar" href="/circles/{circle_id}/calendar">
          <Icon name={icons.calendar_heart}/>"Calendar"
        </NavLink>
        <NavLink
          section="pauses"
          href="/circles/{circle_id}/pauses"
          waiting={@circle.pause_requests}
        >
          <Icon name={icons.tree_palm}/>"Pauses"
        </NavLink>
        <NavLink
          section="members"
          href="/circles/{circle_id}/members"
          waiting={@circle.join_requests}
        >
          <Icon name={icons.users}/>"Members"
        </NavLink>
      </nav>
    }
    children()
  </Frame>
}

// `section` is the part of the path after the circle's id, and `waiting` is how many requests there
// need the user's answer.
view NavLink(section: Str, waiting: Int = 0, children: view(), ...a) {
  <a aria-current={if (router.segments().get(2) else "") == section { "page" }} ...>
    children()
    if waiting > 0 {
      <span class="waiting">"{waiting}" <span class="sr-only">" waiting"</span></span>
    }
  </a>
}
