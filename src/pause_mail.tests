import test_tabs { css }
import server/scenarios { Checkpoint, TestClient, checkpoint, wait }
import ./friends { Larks, after_a_week, mails_to, plan, with_ann_away }
import ./main { play }
import ./offers
import ./pauses { Listed, Plan }
import ./roster
import ./state { march }

with scenarios

// How many emails Ann, Bo and Cy have each been sent, a minute from now.
fn counts_soon(since: Checkpoint) -> List<Int> {
  wait(1m)
  ["ann", "bo", "cy"].map(name => mails_to(name, since).size)
}

// The lines of someone's only email, before its link to the circle's pauses.
fn words_to(name: Str, larks: Larks, since: Checkpoint) -> List<Text> {
  [mail] = mails_to(name, since) else panic("they don't have just one email")
  words = mail.trim().strip_suffix("\n\nhttps://app.example/circles/{larks.id}/pauses")
    else panic("it doesn't end with the link")
  words.lines().map(line => Text(line))
}

// Returns the request as its member is shown it.
fn ask(larks: Larks, member: TestClient, wanted: Plan) -> Listed {
  member.send(Server.pauses.ask(larks.id, wanted))
  listed = member.send(Server.pauses.list(larks.id))
  listed.first_where(it => it.is_mine and it.first == wanted.first) else panic("it isn't listed")
}

// ## Requests

test "the organizer is emailed a request, with a link to it, and nobody else is" with test_tabs {
  play(() => {
    (larks, bo, _) = after_a_week()
    since = checkpoint()
    _ = ask(larks, bo, plan(10, 12, "Dentist"))
    expect counts_soon(since) == [1, 0, 0]
    expect words_to("ann", larks, since)
      == ["bo asked for a pause in Larks, for March 10 to March 12.", "Reason: \"Dentist\""]
    expect since.places_reached("Dentist") == [:mail("ann@example.com")]

    path = mails_to("ann", since)[0].trim().cut_text("https://app.example").1 else never
    tab = larks.ann.open_tab(path)
    expect tab.texts(css("h1")) == ["Pauses"] and tab.is_visible("Dentist")
  })
}

test "a request with no reason has no line for one" {
  play(() => {
    (larks, bo, _) = after_a_week()
    since = checkpoint()
    _ = ask(larks, bo, plan(10, 12, each("", " \t\u{a0}")))
    expect counts_soon(since) == [1, 0, 0]
    expect words_to("ann", larks, since)
      == ["bo asked for a pause in Larks, for March 10 to March 12."]
  })
}

test "odd characters in a reason don't stop its email" {
  play(() => {
    (larks, bo, _) = after_a_week()
    since = checkpoint()
    odd = each("\r\n.\r\nBcc: cy@example.com", "\r", "\u{0}", "🦷".repeat(133))
    _ = ask(larks, bo, plan(10, 12, "{odd}Dentist"))
    expect counts_soon(since) == [1, 0, 0]
    expect words_to("ann", larks, since).last()?.ends_with("Dentist\"") == true
  })
}

test "a refused request sends nothing, and nor does a pause that's granted unasked, or ended" {
  play(() => {
    (larks, bo, _) = after_a_week()
    since = checkpoint()
    too_long = Plan { first: march(10), last: Date.of(2027, 5, 9) else never, reason: "" }
    expect bo.send(Server.pauses.ask(larks.id, too_long)) fails e and e.kind is :invalid
    larks.grant_pause("cy", 10, 12)
    granted = larks.ann.send(Server.pauses.list(larks.id))[0]
    larks.ann.send(Server.pauses.end(larks.id, granted.person_id, granted.id))
    expect counts_soon(since) == [0, 0, 0]
  })
}

test "an organizer isn't emailed their own request, and a withdrawal sends nothing" {
  play(() => {
    (larks, bo, _) = after_a_week()
    since = checkpoint()
    _ = ask(larks, larks.ann, plan(10, 12))
    asked = ask(larks, bo, plan(10, 12))
    expect counts_soon(since) == [1, 0, 0]
    bo.send(Server.pauses.end(larks.id, asked.person_id, asked.id))
    expect counts_soon(since) == [1, 0, 0]
  })
}

// ## While the organizer is away

const is_waiting = "A request for a pause in Larks is waiting for its organizer, ann."

const take_over =
  "ann is away. Once you've checked in, you can take over on the board, and answer it."

test "the other members hear that a request is waiting, but not whose it is, its days or why" {
  play(() => {
    (larks, bo, _) = with_ann_away()
    since = checkpoint()
    _ = ask(larks, bo, plan(13, 15, "Dentist"))
    expect counts_soon(since) == [1, 0, 1]
    expect words_to("ann", larks, since)
      == ["bo asked for a pause in Larks, for March 13 to March 15.", "Reason: \"Dentist\""]
    expect words_to("cy", larks, since) == [is_waiting, take_over]
    expect since.places_reached("Dentist") == [:mail("ann@example.com")]
    expect since.outgoing_calls("MAIL cy@example.com")[0].header("subject")
      == "A request for a pause is waiting"
  })
}

test "the other members hear nothing if the organizer wasn't away when the request was made" {
  play(() => {
    (larks, bo, cy) = after_a_week()
    is_back = each(true, false)
    larks.pass_days(if is_back { 3 } else { 2 }, [bo, cy])
    if is_back { larks.check_in([larks.ann]) }
    since = checkpoint()
    _ = ask(larks, bo, plan(20, 22))
    expect counts_soon(since) == [1, 0, 0]
    larks.pass_days(1, [])
    expect counts_soon(since) == [1, 0, 0]
  })
}

test "the other members hear of a request though the organizer's own email isn't sent" {
  play(() => {
    (larks, bo, _) = with_ann_away()
    _ = larks.applicant("di")
    if each(true, false) {
      larks.ann.send(Server.offers.set_email(larks.id, false))
    } else {
      larks.set_disabled("ann", true)
    }

    since = checkpoint()
    _ = ask(larks, bo, plan(13, 15))
    expect counts_soon(since) == [0, 0, 1] and mails_to("di", since).is_empty()
  })
}

// ## Dates

fn span(first: Str, last: Str) -> Span {
  Span { first: Date.parse(first) else never, until: Date.parse(last)?.plus_days(1) else never }
}

expect in_full(span("2027-03-10", "2027-03-10"), march(8)) == "March 10"
expect in_full(span("2027-03-30", "2027-04-02"), march(8)) == "March 30 to April 2"
expect in_full(span("2028-03-07", "2028-03-07"), march(8)) == "March 7, 2028"
expect in_full(span("2027-12-30", "2028-01-02"), march(8)) == "December 30, 2027 to January 2, 2028"
