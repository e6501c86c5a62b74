import calls { ExportCall }
import tasks
import test_tabs { css }
import server/scenarios { Checkpoint, TestClient, checkpoint, kill, set_peer, start, wait }
import ./friends {
  Larks, after_a_week, mail_counts, mails_to, plan, set_time, subjects_to, wait_until,
  with_ann_away,
}
import ./main { play }
import ./offers
import ./pauses { Listed, Plan }
import ./roster
import ./state { march }

with scenarios

// The lines of someone's only email, before its link to the circle's pauses.
fn words_to(name: Str, larks: Larks, since: Checkpoint) -> List<Text> {
  [mail] = mails_to(name, since) else panic("they don't have just one email")
  words = mail.trim().strip_suffix("\n\nhttps://app.example/circles/{larks.id}/pauses")
    else panic("it doesn't end with the link")
  words.lines().map(line => Text(line))
}

// Returns the request as its member is shown it.
pub fn ask(larks: Larks, member: TestClient, wanted: Plan) -> Listed {
  member.send(Server.pauses.ask(larks.id, wanted))
  listed = member.send(Server.pauses.list(larks.id))
  listed.first_where(it => it.is_mine and it.first == wanted.first) else panic("it isn't listed")
}

// ## Requests

test "the organizer is emailed a request, with a link to it, and nobody else is" with test_tabs {
  play(() => {
    (larks, bo, _) = after_a_week()
    since = checkpoint()
    _ = ask(larks, bo, plan(10, 12, "Dentist"))
    expect mail_counts(since, after: 1m) == [1, 0, 0]
    expect words_to("ann", larks, since)
      == ["bo asked for a pause in Larks, for March 10 to March 12.", "Reason: \"Dentist\""]
    expect since.places_reached("Dentist") == [:mail("ann@example.com")]

    path = mails_to("ann", since)[0].trim().cut_text("https://app.example").1 else never
    tab = larks.ann.open_tab(path)
    expect tab.texts(css("h1")) == ["Pauses"] and tab.is_visible("Dentist")
  })
}

test "a request with no reason has no line for one" {
  play(() => {
    (larks, bo, _) = after_a_week()
    since = checkpoint()
    _ = ask(larks, bo, plan(10, 12, each("", " \t\u{a0}")))
    expect mail_counts(since, after: 1m) == [1, 0, 0]
    expect words_to("ann", larks, since)
      == ["bo asked for a pause in Larks, for March 10 to March 12."]
  })
}

test "odd characters in a reason don't stop its email" {
  play(() => {
    (larks, bo, _) = after_a_week()
    since = checkpoint()
    odd = each("\r\n.\r\nBcc: cy@example.com", "\r", "\u{0}", "🦷".repeat(133))
    _ = ask(larks, bo, plan(10, 12, "{odd}Dentist"))
    expect mail_counts(since, after: 1m) == [1, 0, 0]
    expect words_to("ann", larks, since).last()?.ends_with("Dentist\"") == true
  })
}

test "a refused request sends nothing, and nor does a pause that's granted unasked, or ended" {
  play(() => {
    (larks, bo, _) = after_a_week()
    since = checkpoint()
    too_long = Plan { first: march(10), last: Date.of(2027, 5, 9) else never, reason: "" }
    expect bo.send(Server.pauses.ask(larks.id, too_long)) fails e and e.kind is :invalid
    larks.grant_pause("cy", 10, 12)
    granted = larks.ann.send(Server.pauses.list(larks.id))[0]
    larks.ann.send(Server.pauses.end(larks.id, granted.person_id, granted.id))
    expect mail_counts(since, after: 1m) == [0, 0, 0]
  })
}

test "an organizer isn't emailed their own request, and a withdrawal sends nothing" {
  play(() => {
    (larks, bo, _) = after_a_week()
    since = checkpoint()
    _ = ask(larks, larks.ann, plan(10, 12))
    asked = ask(larks, bo, plan(10, 12))
    expect mail_counts(since, after: 1m) == [1, 0, 0]
    bo.send(Server.pauses.end(larks.id, asked.person_id, asked.id))
    expect mail_counts(since, after: 1m) == [1, 0, 0]
  })
}

// ## While the organizer is away

const is_waiting = "A request for a pause in Larks is waiting for its organizer, ann."

const take_over =
  "ann is away. Once you've checked in, you can take over on the board, and answer it."

test "the other members hear that a request is waiting, but not whose it is, its days or why" {
  play(() => {
    (larks, bo, _) = with_ann_away()
    since = checkpoint()
    _ = ask(larks, bo, plan(13, 15, "Dentist"))
    expect mail_counts(since, after: 1m) == [1, 0, 1]
    expect words_to("ann", larks, since)
      == ["bo asked for a pause in Larks, for March 13 to March 15.", "Reason: \"Dentist\""]
    expect words_to("cy", larks, since) == [is_waiting, take_over]
    expect since.places_reached("Dentist") == [:mail("ann@example.com")]
    expect subjects_to("cy", since) == ["A request for a pause is waiting"]
  })
}

test "the other members hear nothing if the organizer wasn't away when the request was made" {
  play(() => {
    (larks, bo, cy) = after_a_week()
    is_back = each(true, false)
    larks.pass_days(if is_back { 3 } else { 2 }, [bo, cy])
    if is_back { larks.check_in([larks.ann]) }
    since = checkpoint()
    _ = ask(larks, bo, plan(20, 22))
    expect mail_counts(since, after: 1m) == [1, 0, 0]
    larks.pass_days(1, [])
    expect mail_counts(since, after: 1m) == [1, 0, 0]
  })
}

test "the other members hear of a request though the organizer's own email isn't sent" {
  play(() => {
    (larks, bo, _) = with_ann_away()
    _ = larks.applicant("di")
    if each(true, false) {
      larks.ann.send(Server.offers.set_email(larks.id, false))
    } else {
      larks.set_disabled("ann", true)
    }

    since = checkpoint()
    _ = ask(larks, bo, plan(13, 15))
    expect mail_counts(since, after: 1m) == [0, 0, 1] and mails_to("di", since).is_empty()
  })
}

// ## Answers

pub fn answering(larks: Larks, asked: Listed, is_granted: Bool) -> ExportCall<()> {
  if is_granted {
    return Server.pauses.approve(larks.id, asked.person_id, asked.id)
  }

  Server.pauses.decline(larks.id, asked.person_id, asked.id)
}

test "whoever asked is emailed the answer, and a second answer is refused and sends nothing" {
  play(() => {
    (larks, bo, _) = after_a_week()
    (since, asked) = (checkpoint(), ask(larks, bo, plan(10, 12, "Dentist")))
    expect mail_counts(since, after: 1m) == [1, 0, 0]
    (is_granted, verb) = each((true, "granted"), (false, "declined"))
    larks.ann.send(answering(larks, asked, is_granted))
    expect mail_counts(since, after: 1m) == [1, 1, 0]
    expect words_to("bo", larks, since)
      == ["You asked for a pause, and ann {verb} March 10 to 12 in Larks."]
    expect subjects_to("bo", since) == ["Your pause was {verb}"]

    expect larks.ann.send(answering(larks, asked, each(true, false))) fails e
      and e.kind is :not_found
    expect mail_counts(since, after: 1m) == [1, 1, 0]
  })
}

test "a late answer gives the days that were granted, or else those that were asked for" {
  play(() => {
    (larks, bo, cy) = after_a_week()
    asked = ask(larks, bo, plan(9, 12))
    larks.pass_days(3, [larks.ann, bo, cy])
    (is_granted, said) = each((true, "granted March 11 to 12"), (false, "declined March 9 to 12"))
    since = checkpoint()
    larks.ann.send(answering(larks, asked, is_granted))
    wait(1m)
    expect words_to("bo", larks, since) == ["You asked for a pause, and ann {said} in Larks."]
  })
}

test "an answer that's refused sends nothing" {
  play(() => {
    (larks, bo, cy) = after_a_week()
    asked = ask(larks, bo, plan(9, 9))
    wait(1m)
    since = checkpoint()
    expect cy.send(answering(larks, asked, each(true, false))) fails e and e.kind is :forbidden
    larks.pass_days(2, [larks.ann, bo, cy])
    expect larks.ann.send(answering(larks, asked, true)) fails e and e.kind is :invalid
    expect mail_counts(since, after: 1m) == [0, 0, 0]
  })
}

test "an organizer who answers their own request isn't emailed" {
  play(() => {
    (larks, bo, _) = after_a_week()
    (since, asked) = (checkpoint(), ask(larks, bo, plan(10, 12)))
    expect mail_counts(since, after: 1m) == [1, 0, 0]
    set_time(8, 10)
    larks.ann.send(Server.roster.hand_over(larks.id, larks.id_of("bo")))
    bo.send(answering(larks, asked, each(true, false)))
    expect mail_counts(since, after: 1m) == [1, 0, 0]
  })
}

test "an answer names the member who took over to give it" {
  play(() => {
    (larks, bo, cy) = with_ann_away()
    (since, asked) = (checkpoint(), ask(larks, bo, plan(13, 15)))
    expect mail_counts(since, after: 1m) == [1, 0, 1]
    larks.check_in([cy])
    cy.send(Server.roster.take_over(larks.id))
    cy.send(answering(larks, asked, true))
    expect mail_counts(since, after: 1m) == [1, 1, 1]
    expect words_to("bo", larks, since)
      == ["You asked for a pause, and cy granted March 13 to 15 in Larks."]
  })
}

test "of two answers at once, only the one that's accepted is emailed" {
  play(() => {
    (larks, bo, _) = after_a_week()
    (since, asked) = (checkpoint(), ask(larks, bo, plan(10, 12)))
    wait(1m)
    both = [answering(larks, asked, true), answering(larks, asked, false)]
    replies = simulate(only: [], () => tasks.map_index(2, i => larks.ann.post_call(both[i])))
    expect replies.map(reply => reply.status()).sorted() == [200, 404]
    expect mail_counts(since, after: 1m) == [1, 1, 0]
    expect mails_to("bo", since)[0].contains("granted") == (replies[0].status() == 200)
  })
}

test "no answer goes to a disabled account" {
  play(() => {
    (larks, bo, _) = after_a_week()
    (since, asked) = (checkpoint(), ask(larks, bo, plan(10, 12)))
    expect mail_counts(since, after: 1m) == [1, 0, 0]
    larks.set_disabled("bo", true)
    larks.ann.send(answering(larks, asked, true))
    expect mail_counts(since, after: 1m) == [1, 0, 0]
  })
}

// ## Trouble with mail

// How many emails each is sent once mail works again. The tries are up to ten minutes apart.
fn counts_once_mended(since: Checkpoint) -> List<Int> {
  set_peer("smtp", :ok)
  mail_counts(since, after: 11m)
}

test "a request that's held up is sent after a restart, unless it's withdrawn or its days are over" {
  play(() => {
    (larks, bo, cy) = after_a_week()
    set_peer("smtp", :down)
    (since, bos, _) = (checkpoint(), ask(larks, bo, plan(10, 12)), ask(larks, cy, plan(10, 12)))
    expect larks.ann.send(Server.pauses.list(larks.id)).size == 2
    bo.send(Server.pauses.end(larks.id, bos.person_id, bos.id))
    kill()
    start([])
    (day, hour) = each((8, 12), (12, 23), (13, 0))
    wait_until(day, hour)
    expect counts_once_mended(since) == [if day < 13 { 1 } else { 0 }, 0, 0]
    if day < 13 {
      expect words_to("ann", larks, since)
        == ["cy asked for a pause in Larks, for March 10 to March 12."]
    }
  })
}

test "a request that's answered while it's held up is dropped, and only its answer is sent" {
  play(() => {
    (larks, bo, _) = after_a_week()
    set_peer("smtp", :down)
    (since, asked) = (checkpoint(), ask(larks, bo, plan(10, 12)))
    larks.ann.send(answering(larks, asked, each(true, false)))
    wait(1m)
    expect counts_once_mended(since) == [0, 1, 0]
  })
}

test "an organizer who has handed the job on is no longer told whose request it is, or why" {
  play(() => {
    (larks, bo, _) = after_a_week()
    set_peer("smtp", :down)
    (since, _) = (checkpoint(), ask(larks, bo, plan(10, 12, "Dentist")))
    wait(1m)
    larks.ann.send(Server.roster.hand_over(larks.id, larks.id_of("cy")))
    has_left = each(false, true)
    if has_left { larks.ann.send(Server.roster.leave(larks.id)) }
    expect counts_once_mended(since) == [if has_left { 0 } else { 1 }, 0, 0]
    expect since.places_reached("Dentist").is_empty()
    if not has_left {
      expect words_to("ann", larks, since)
        == ["A request for a pause in Larks is waiting for its organizer, cy."]
    }
  })
}

test "a member's email that's held up goes by who the organizer is when it's sent" {
  play(() => {
    (larks, bo, cy) = with_ann_away()
    set_peer("smtp", :down)
    (since, _) = (checkpoint(), ask(larks, bo, plan(13, 15)))
    wait(1m)
    is_ann_back = each(true, false)
    larks.check_in([if is_ann_back { larks.ann } else { cy }])
    if not is_ann_back { cy.send(Server.roster.take_over(larks.id)) }
    expect counts_once_mended(since) == [1, 0, 1]
    expect words_to("cy", larks, since) == [
      if is_ann_back {
        is_waiting
      } else {
        "bo asked for a pause in Larks, for March 13 to March 15."
      },
    ]
  })
}

type Meanwhile =
  | pause_is_ended
  | job_is_handed_on
  | a_week_passes
  | turns_them_off
  | leaves
  | is_disabled

test "an answer that's held up is sent as it was given, unless it's no longer wanted" {
  play(() => {
    (larks, bo, _) = after_a_week()
    asked = ask(larks, bo, plan(10, 12))
    wait(1m)
    set_peer("smtp", :down)
    since = checkpoint()
    larks.ann.send(answering(larks, asked, true))
    wait(1m)
    meanwhile = Meanwhile.all[each(0..Meanwhile.all.size)]
    match meanwhile {
      :pause_is_ended => bo.send(Server.pauses.end(larks.id, asked.person_id, asked.id))
      :job_is_handed_on => larks.ann.send(Server.roster.hand_over(larks.id, larks.id_of("cy")))
      :a_week_passes => wait(24h * 7)
      :turns_them_off => bo.send(Server.offers.set_email(larks.id, false))
      :leaves => bo.send(Server.roster.leave(larks.id))
      :is_disabled => larks.set_disabled("bo", true)
    }

    is_wanted = meanwhile is :pause_is_ended | :job_is_handed_on | :a_week_passes
    expect counts_once_mended(since) == [0, if is_wanted { 1 } else { 0 }, 0]
    if is_wanted {
      expect words_to("bo", larks, since)
        == ["You asked for a pause, and ann granted March 10 to 12 in Larks."]
    }
  })
}

test "a relay that's slow, or never confirms an email, delays nobody and gets it only once" {
  play(() => {
    (larks, bo, _) = after_a_week()
    set_peer("smtp", each(:slow(5m), :stall, :drop))
    (since, began) = (checkpoint(), Clock.now())
    asked = ask(larks, bo, plan(10, 12))
    expect Clock.now() - began < 1s
    expect mail_counts(since, after: 1m) == [1, 0, 0]
    resumed = Clock.now()
    larks.ann.send(answering(larks, asked, true))
    expect Clock.now() - resumed < 1s
    wait(30m)
    expect counts_once_mended(since) == [1, 1, 0]
  })
}

test "a request is emailed just if it was saved, even if the server crashes or its disk fails" {
  set_time_limit(2m)
  play(() => {
    (larks, bo, _) = after_a_week()
    since = checkpoint()
    _ = simulate(
      except: [:lost_request],
      () => bo.post_call(Server.pauses.ask(larks.id, plan(10, 12))),
    )
    wait(11m)
    was_saved = not larks.ann.send(Server.pauses.list(larks.id)).is_empty()

    // After a crash it may be sent again, with the same id, so that a mailbox can hide the copy.
    ids = Set.of(since.outgoing_calls("MAIL").map(mail => mail.header("message-id")))
    expect ids.size == if was_saved { 1 } else { 0 }
  })
}

// If an email's last line is lost, the server can't tell that from a lost confirmation.
test "an email that's cut off on its way arrives once, or else is logged as unconfirmed" {
  play(() => {
    (larks, bo, _) = after_a_week()
    since = checkpoint()
    simulate(only: [:lost_request], () => bo.send(Server.pauses.ask(larks.id, plan(10, 12))))
    wait(11m)
    is_unconfirmed = since.was_logged("the relay didn't confirm an email")
    expect mail_counts(since, after: 1m) == [if is_unconfirmed { 0 } else { 1 }, 0, 0]
  })
}
