import calls { Edit }
import test_tabs { BrowserTab, css }
import server/scenarios { TestClient, becomes_true, checkpoint, wait }
import ./calendar
import ./friends { Larks, after_a_week, mails_to, plan, rename, set_time }
import ./main { play }
import ./pauses
import ./roster

with scenarios, test_tabs

// Returns the circle on March 8, with Bo, who reads, and Cy, who swims. Both are now called Sam.
fn with_two_sams() -> (Larks, TestClient, TestClient) {
  (larks, reader, swimmer) = after_a_week()
  _ = swimmer.send(Server.roster.set_habit(larks.id, Edit.of("Read", "Swim")))
  for member in [reader, swimmer] { rename(member, "Sam") }
  (larks, reader, swimmer)
}

// Returns the heading of the question that's open, and cancels it.
fn dismissed_question(tab: BrowserTab) -> Text {
  question = tab.texts(css("dialog h2")).join("")
  tab.click("Cancel")
  question
}

test "the organizer can tell two Sams apart when granting a pause, and when ending it" {
  play(() => {
    (larks, reader, swimmer) = with_two_sams()
    reader.send(Server.pauses.ask(larks.id, plan(20, 21)))
    tab = larks.open(larks.ann, "/pauses")
    expect tab.texts(css("option")) == ["Choose a member", "Sam (Read)", "Sam (Swim)", "ann"]
    tab.type("Who", "Sam (Swim)")
    tab.type("First day", "2027-03-12")
    tab.type("Last day", "2027-03-13")
    tab.click("Grant the pause")
    expect swimmer.send(Server.pauses.list(larks.id)).map(it => it.is_mine) == [true]
    expect tab.texts(css(".granted strong")) == ["Sam (Swim)"]
    expect tab.texts(css(".requests strong")) == ["Sam (Read)"]
    tab.click("End")
    expect tab.has_text(css("dialog"), "The streak will need Sam (Swim) on the pause's later days.")
    tab.click("Cancel")

    rename(swimmer, "cy")
    expect becomes_true(5s, () => tab.texts(css(".list strong")) == ["Sam", "cy"])
    expect tab.texts(css("option")) == ["Choose a member", "Sam", "ann", "cy"]
  })
}

test "the organizer is told which Sam they're removing, or handing the job to" {
  play(() => {
    (larks, _, _) = with_two_sams()
    tab = larks.open(larks.ann, "/members")
    expect tab.texts(css(".members strong")) == ["Sam", "Sam", "ann"]
    (item, question) = each(
      ("Remove from circle", "Remove Sam (Swim)?"),
      ("Make organizer", "Make Sam (Swim) the organizer?"),
    )
    tab.click(css(".members li:nth-child(2) [aria-label='Manage Sam']"))
    tab.click(item)
    expect dismissed_question(tab) == question
  })
}

test "the board says which Sam missed yesterday, and so does the question before a cover" {
  play(() => {
    (larks, reader, swimmer) = with_two_sams()
    larks.pass_days(1, [larks.ann, reader])
    (has_left, label) = each((false, "Sam (Swim)"), (true, "Sam (has left)"))
    if has_left { swimmer.send(Server.roster.leave(larks.id)) }
    tab = larks.open(larks.ann)
    expect tab.texts(css(".rescue strong")) == ["{label} missed it"]
    tab.click("Cover {label}")
    expect dismissed_question(tab) == "Give {label} a spare day?"
  })
}

test "if both Sams missed, covering one leaves the other's row, and the calendar has plain names" {
  play(() => {
    (larks, reader, _) = with_two_sams()
    larks.pass_days(1, [larks.ann])
    tab = larks.open(reader)
    expect tab.texts(css(".rescue strong")) == ["You missed it", "Sam (Swim) missed it"]
    anns = larks.open(larks.ann)
    expect anns.texts(css(".rescue strong")) == ["Sam (Read) missed it", "Sam (Swim) missed it"]
    tab.click("Cover Sam (Swim)")
    tab.click("Give my spare day")
    wait(5s)
    expect anns.texts(css(".rescue strong"))
      == ["Sam (Read) missed it", "Sam (Read) covered Sam (Swim)"]
    expect anns.texts(css(".who strong")) == ["Sam", "Sam", "ann"]
    carried = larks.ann.send(Server.calendar.carried(larks.id))
    expect carried.map(it => (it.giver, it.receiver)) == [("Sam", "Sam")]
  })
}

test "a space after a name that nobody shares doesn't show in a question" {
  play(() => {
    larks = Larks()
    rename(larks.admitted("bo"), "Sam ")
    tab = larks.open(larks.ann, "/members")
    tab.click(css("[aria-label^='Manage']"))
    tab.click("Remove from circle")
    expect dismissed_question(tab) == "Remove Sam?"
  })
}

test "an offer compares just the friends that it can leave out, and marks anyone who has left" {
  play(() => {
    (larks, bo, cy) = after_a_week()
    larks.pass_days(1, [larks.ann, bo])
    larks.offer(larks.ann, keep_back: 30, left_out: ["bo", "cy"])
    cy.send(Server.roster.leave(larks.id))
    for member in [larks.ann, bo] { rename(member, "Sam") }
    tab = larks.open(larks.ann)
    expect tab.is_visible(
      "It's good for any friend but Sam and cy (has left), and keeps 30 spare days back."
    )
    expect tab.texts(css(".rescue strong")) == ["cy missed it"]
    tab.click("Pauses")
    expect tab.texts(css("option"))[1..].sorted() == ["Sam (Read)", "Sam (Run)"]
  })
}

test "a namesake who left long ago counts on the board, but the forecast and the email are plain" {
  play(() => {
    (larks, bo, cy) = after_a_week()
    for member in [bo, cy] { rename(member, "Sam") }
    cy.send(Server.roster.leave(larks.id))
    larks.pass_days(10, [larks.ann, bo])
    larks.pass_days(1, [larks.ann])
    larks.offer(larks.ann)
    (tab, since) = (larks.open(larks.ann), checkpoint())
    expect tab.texts(css(".rescue strong")) == ["Sam (Read) missed it"]
    expect tab.has_text(css(".forecast"), "Yours would cover Sam.")

    set_time(19, 18)
    wait(1m)
    expect tab.texts(css(".rescue strong")) == ["ann covered Sam (Read)"]
    expect mails_to("ann", since)[0].lines()[..2] == [
      "Your standing offer in Larks covered Sam for March 18.",
      "That made the streak 18 days, and left you 1 spare day.",
    ]
  })
}

// ## Any names

// A page doesn't show the space that a phone adds after a word. Ann is the one who is looking.
table SampleName | typed: Str | seen: Str {
  sam            | "Sam"      | "Sam"
  spaced_sam     | "Sam "     | "Sam"
  kim            | "Kim"      | "Kim"
  ann            | "ann"      | "ann"
}

data Someone { name: SampleName, has_left: Bool }

// Ann's comes last.
const habits: List<Text> = ["Read", "Swim", "Cook", "Run"]

// Returns how the page should show each of these people.
fn expected_labels(everyone: [Someone]) -> List<Text> {
  List.filled_by(everyone.size, at => {
    Someone { name, has_left } = everyone[at]
    if everyone.count(it => it.name.seen == name.seen) == 1 { return Text(name.seen) }
    "{name.seen} ({if has_left { "has left" } else { habits[at] }})"
  })
}

// Each friend has missed yesterday, and has a pause, until they leave.
test "wherever a choice can't be taken back, just those who share a name have more beside it" (
  has_sam_left: Bool,
  second: Someone,
  third: Someone,
) {
  set_time_limit(5m)
  friends = [Someone { name: :sam, has_left: has_sam_left }, second, third]
  labels = expected_labels(friends + [Someone { name: :ann, has_left: false }])
  play(() => {
    larks = Larks()
    clients = ["bo", "cy", "di"].map(name => larks.admitted(name))
    larks.pass_days(7, [larks.ann])
    for at, name in ["bo", "cy", "di"] { larks.grant_pause(name, 12 + at, 12 + at) }
    var staying = List<Text>()
    for at, client in clients {
      _ = client.send(Server.roster.set_habit(larks.id, Edit.of("Read", habits[at])))
      rename(client, friends[at].name.typed)
      if friends[at].has_left {
        client.send(Server.roster.leave(larks.id))
      } else {
        staying.push(labels[at])
      }
    }

    tab = larks.open(larks.ann)
    expect tab.texts(css(".rescue strong")).sorted()
      == labels[..3].map(it => "{it} missed it").sorted()
    var asked = List<Text>()
    for row in 1..=3 {
      tab.click(css(".rescue li:nth-child({row}) button"))
      asked.push(dismissed_question(tab))
    }

    expect asked.sorted() == labels[..3].map(it => "Give {it} a spare day?").sorted()

    tab.click("Pauses")
    expect tab.texts(css("option"))[1..].sorted() == (staying + [labels[3]]).sorted()
    expect tab.texts(css(".granted strong")) == staying
    for at, label in staying {
      tab.click(css(".granted li:nth-child({at + 1}) button"))
      expect tab.has_text(css("dialog"), "will need {label} on")
      tab.click("Cancel")
    }

    tab.click("Members")
    for at, member in larks.roster().members {
      if member.is_me { continue }
      label = labels[habits.find(member.habit) else never]
      for item in ["Remove from circle", "Make organizer"] {
        tab.click(css(".members li:nth-child({at + 1}) [aria-label^='Manage']"))
        tab.click(item)
        expect ["Remove {label}?", "Make {label} the organizer?"].has(dismissed_question(tab))
      }
    }
  })
}
