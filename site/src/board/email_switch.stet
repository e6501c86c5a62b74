// Turns a circle's emails about rescues and pauses on or off.
import ../../../src/offers

pub view EmailSwitch(circle_id: Str, is_on: Bool) {
  live wants_email = Server.offers.set_email.pending_for(circle_id)?.is_on else is_on

  <label>
    <input
      type="checkbox"
      role="switch"
      checked={@wants_email}
      on.change={Server.offers.set_email(circle_id, checked)}
    />
    "Email me when my offer is used, a rescue is needed, or a pause is asked for or answered"
  </label>
}
