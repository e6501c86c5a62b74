import test_tabs { css, open_blank_tab, open_tab }
import server/scenarios { becomes_true, move_clock }
import ./account { join_by_form, joined, sign_in_by_form }
import ./friends { Larks, after_a_week }
import ./main { play }
import ./roster

with scenarios

test "a newcomer starts a circle, in a time zone that they search for" with test_tabs {
  play(() => {
    tab = open_tab("/")
    join_by_form(tab, "ann")
    expect tab.is_visible("A streak is better with company")
    tab.click("Start a circle")
    tab.type("Circle name", "Larks")
    tab.type("Your daily habit", "Run")
    tab.type("Time zone", "new york")
    tab.click("America/New York")
    tab.click("Start the circle")
    expect tab.texts(css("h1")) == ["Larks"] and tab.has_text(css(".today"), "America/New York")
  })
}

test "a circle starts in the device's time zone unless another is chosen" with test_tabs {
  play(() => {
    (_, tab) = (joined("ann"), open_blank_tab())
    tab.set_time_zone("Asia/Tokyo")
    tab.visit("/new")
    sign_in_by_form(tab, "ann", "a-password")
    tab.type("Circle name", "Larks")
    tab.type("Your daily habit", "Run")
    tab.click("Start the circle")
    expect tab.is_visible("The day ends in 5 hours, at midnight in Asia/Tokyo.")
  })
}

test "the first screen says how long each streak is, and what it's waiting for" with test_tabs {
  play(() => {
    (larks, bo, cy) = after_a_week()
    larks.pass_days(1, [larks.ann, bo])
    _ = bo.send(Server.circles.start("Owls", "Read", "UTC"))
    larks.check_in([bo])
    tab = bo.open_tab("/")
    expect tab.texts(css(".circle h2 + p")) == ["ann, bo, and cy", "bo"]
    expect tab.texts(css(".circle :is(h2, .days, .badge)")) == [
      "Larks", "7 days", "Yesterday needs a rescue", "Waiting for 2 friends",
      "Owls", "0 days", "You haven't checked in",
    ]

    bo.send(larks.cover("cy", 8))
    larks.check_in([larks.ann, cy])
    expect becomes_true(
      5s,
      () => tab.is_visible("9 days") and tab.is_visible("Nobody is missing today"),
    )
  })
}

test "someone who is waiting to join can withdraw" with test_tabs {
  play(() => {
    larks = Larks()
    tab = larks.applicant("bo").open_tab("/")
    expect tab.is_visible("Waiting for ann to let you in.")
    tab.click("Withdraw my request")
    expect larks.roster().applicants.is_empty()
  })
}

test "a circle needs a real time zone" {
  play(() => {
    expect joined("ann").send(Server.circles.start("Larks", "Run", "Mars/Olympus")) fails e
      and e.message == "Choose a time zone from the list."
  })
}

test "a time zone is found by its official name, and with a stray space" {
  play(() => {
    ann = joined("ann")
    for typed in ["America/New_York", "new york ", " New_York"] {
      expect ann.send(Server.circles.zones_matching(typed)) == ["America/New_York"]
    }
  })
}

test "every time zone is found by its name, with underscores or with spaces" {
  set_time_limit(2m)
  play(() => {
    ann = joined("ann")
    for name in tzdata.names() {
      for typed in [Text(name), " {name.replace("_", " ").lower_ascii()} "] {
        expect ann.send(Server.circles.zones_matching(typed)).has(name)
      }
    }
  })
}

test "a search that's far longer than any time zone's name is refused" {
  play(() => {
    reply =
      joined("ann").post("/_calls/circles/zones_matching", "\{\"typed\":\"{"é".repeat(2000)}\"\}")
    expect reply.status() == 400
  })
}

test "a person can start all their circles twice over in a day, but can't go on closing and starting" {
  play(() => {
    (ann, starting) = (joined("ann"), Server.circles.start("Larks", "Run", "UTC"))
    for _ in 0..40 {
      ann.send(Server.roster.leave(ann.send(starting), may_close: true))
    }

    expect ann.send(starting) fails e and e.message.contains("up to 40 circles a day")
    _ = joined("bo").send(starting)
    move_clock(24h)
    _ = ann.send(starting)
  })
}
