// Everyone's day so far, with those who are still missing at the top.
import avatar { Avatar }
import icons { Icon }
import locale
import widgets/relative_time { RelativeTime }
import ../../../src/board { Board, MemberToday }
import ../../../src/nudges
import ../marks { StandingMark }
import ../wording { zone_label }

pub view TodayList(circle_id: Str, board: Board, zone_name: Str) {
  live due = board.members.filter(member => member.entry.standing is not :paused)
  live missing =
    @due.filter(member => member.entry.standing is :missing).map(member => member.entry.name)

  <section class="card stack today">
    <div class="row">
      <h2>"Today"</h2>
      if not @due.is_empty() {
        <span class="badge end tally" class.success={@missing.is_empty()}>
          "{@due.size - @missing.size} of {@due.size} in"
        </span>
      }
    </div>
    <p role="status">
      if @due.is_empty() {
        "Everyone is paused, so the streak rests today."
      } else if @missing.is_empty() {
        "Everyone's in. Today counts!"
      } else {
        "Still missing: {locale.list(@missing)}."
      }
    </p>
    <ul class="list">
      for member in board.members.sorted_by(it => it.entry.standing is not :missing)
          key member.entry.id {
        <MemberRow circle_id={circle_id} member={member}/>
      }
    </ul>
    <small class="muted">
      "The day ends " <RelativeTime at={board.ends_at}/> ", at midnight in {zone_label(zone_name)}."
    </small>
  </section>
}

view MemberRow(circle_id: Str, member: MemberToday) {
  live entry = member.entry
  live spare_days = member.savings.spare_days()

  <li>
    <Avatar name={@entry.name} class="wide-only"/>
    <div class="who">
      <strong>{@entry.name}</strong>
      if @spare_days > 0 {
        <span class="spares"><Icon name={icons.ticket}/>"{@spare_days} spare"</span>
      }
      <small>{member.habit}</small>
      if not @entry.note.is_blank() { <q>{@entry.note}</q> }
    </div>
    <span class="state muted">
      if @entry.checked_in_at is some(at) {
        <span class="sr-only">"Checked in at "</span>
        {locale.moment_time(at)}
      } else if @entry.standing is :paused {
        "Paused"
      } else if member.nudged_by is some(sender) {
        "Nudged by {sender}"
      } else if @entry.is_me {
        "Not yet"
      } else {
        <button
          class="small"
          aria-label="Nudge {@entry.name}"
          data-tip="Email them a reminder"
          on.click={await Server.nudges.send(circle_id, @entry.id)}
        >
          <Icon name={icons.bell}/>"Nudge"
        </button>
      }
    </span>
    <StandingMark standing={@entry.standing}/>
  </li>
}
