import test_tabs { BrowserTab, css }
import server/scenarios
import ./friends { Larks, after_a_week }
import ./main { play }
import ./pauses
import ./roster
import ./state { march }

with scenarios, test_tabs

fn dots_on(tab: BrowserTab, label: Str) -> List<Int> {
  tab.click(label)
  ["checked_in", "covered", "paused", "missing"].map(
    kind => tab.count(css("[aria-pressed=true] .dot.{kind}"))
  )
}

test "the calendar shows how each day went, and who covered whom" {
  play(() => {
    (larks, bo, _) = after_a_week()
    larks.pass_days(1, [larks.ann, bo])
    bo.send(larks.cover("cy", 8))
    larks.grant_pause("cy", 9, 12)
    larks.pass_days(1, [larks.ann, bo])
    larks.pass_days(1, [larks.ann])

    tab = larks.open(bo, "/calendar")
    expect tab.count(css(".day")) == 31 and tab.count(css(".day .kept")) == 8
    expect tab.texts(css(".weekday"))[tab.count(css(".blank"))] == "Mon"
    expect tab.texts(css(".carry span")) == ["bo", "→ cy"]
    expect dots_on(tab, "Mar 8: Rescued, bo covered cy") == [2, 1, 0, 0]
    expect tab.texts(css(".details :is(strong, small)"))[4..] == ["cy", "Covered by bo"]
    expect dots_on(tab, "Mar 9: Kept") == [2, 0, 1, 0]
    expect dots_on(tab, "Mar 10: Missed") == [1, 0, 1, 1]
    expect tab.texts(css(".details :is(strong, small)"))[2..] == ["bo", "Missed", "cy", "Paused"]
    expect dots_on(tab, "Mar 11: Still open") == [0, 0, 1, 2]
    expect dots_on(tab, "Mar 12") == [0, 0, 1, 0]
    expect dots_on(tab, "Mar 13") == [0, 0, 0, 0]
  })
}

test "the months run from the circle's first day to its last planned pause" {
  play(() => {
    larks = Larks()
    trip = pauses.Plan { first: march(30), last: Date.of(2027, 4, 2) else never, reason: "" }
    larks.ann.send(Server.pauses.grant(larks.id, larks.id_of("ann"), trip))
    tab = larks.open(larks.ann, each("/calendar", "/calendar?month=9999-12"))
    expect tab.is_visible("March 2027") and tab.is_disabled("Previous month")
    tab.click("Next month")
    expect tab.is_visible("April 2027") and tab.is_disabled("Next month")
    expect tab.texts(css(".weekday"))[tab.count(css(".blank"))] == "Thu"
    expect tab.count(css(".day .paused")) == 2
    tab.click("Previous month")
    expect tab.is_visible("March 2027")
  })
}

test "covers are counted for each pair of friends, in each direction, even after one has left" {
  play(() => {
    (larks, bo, cy) = after_a_week()
    larks.pass_days(7, [larks.ann, bo, cy])
    for day in [15, 16] {
      larks.pass_days(1, [larks.ann, bo])
      bo.send(larks.cover("cy", day))
    }

    larks.pass_days(1, [larks.ann, cy])
    cy.send(larks.cover("bo", 17))
    larks.pass_days(1, [larks.ann, bo])
    larks.ann.send(larks.cover("cy", 18))
    larks.pass_days(1, [larks.ann, cy])
    larks.ann.send(larks.cover("bo", 19))
    cy.send(Server.roster.leave(larks.id))

    expect larks.open(bo, "/calendar").texts(css("td :is(strong, .figure)")) == [
      "bo", "cy", "2", "Mar 16, 2027",
      "ann", "bo", "1", "Mar 19, 2027",
      "ann", "cy", "1", "Mar 18, 2027",
      "cy", "bo", "1", "Mar 17, 2027",
    ]
  })
}
