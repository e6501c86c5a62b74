import test_tabs { css }
import server/scenarios { becomes_true, checkpoint, move_clock, wait }
import ./account { signed_in }
import ./covers
import ./friends { Larks, after_a_week, set_time, with_ann_away }
import ./main { play }
import ./roster

with scenarios, test_tabs

test "the board says who is still missing, and follows friends as they check in" {
  play(() => {
    (larks, bo, cy) = after_a_week()
    _ = larks.admitted("di")
    larks.grant_pause("di", 8, 8)
    tab = larks.open(larks.ann)
    tab.type("A note for your friends (optional)", "In the rain")
    tab.click("Check in")
    expect tab.is_visible("Still missing: bo and cy.") and tab.is_visible("1 of 3 in")
    expect tab.texts(css(".who strong")) == ["bo", "cy", "ann", "di"]
    expect tab.texts(css(".spares")) == ["1 spare", "1 spare", "1 spare"]
    expect tab.texts(css(".who :is(small, q)")) == ["Read", "Read", "Run", "In the rain", "Read"]
    expect tab.texts(css(".state")) == ["Nudge", "Nudge", "Checked in at 9:00 AM", "Paused"]
    expect tab.is_visible("The day ends in 14 hours, at midnight in UTC.")

    larks.check_in([bo, cy])
    expect becomes_true(5s, () => tab.is_visible("Everyone's in. Today counts!"))
  })
}

test "the punch card fills up to a spare day, and an undo takes it back" {
  play(() => {
    larks = Larks()
    larks.pass_days(6, [larks.ann])
    tab = larks.open(larks.ann)
    tab.click("Check in")
    expect tab.is_visible("That's seven. You've earned a spare day!")
    expect tab.is_visible("1 spare day to give") and tab.count(css(".punched")) == 0
    wait(1s)
    tab.click("Undo")
    expect tab.is_visible("0 spare days to give") and tab.count(css(".punched")) == 6
    expect tab.is_visible("1 more check-in earns the next.")
  })
}

test "a check-in counts once, whatever the network does" {
  play(() => {
    larks = Larks()
    tab = larks.open(larks.ann)
    tab.set_network(each(:lost_request(1), :lost_reply(1), :repeat(5s)))
    tab.click("Check in")
    wait(45s)
    expect tab.is_visible("Done for today") and tab.count(css(".punched")) == 1
    expect not tab.has_text(css("body"), "already checked in")
  })
}

test "a friend rescues yesterday, and the one who missed sees it happen" {
  play(() => {
    (larks, bo, cy) = after_a_week()
    larks.pass_days(1, [larks.ann, bo])
    (giver, receiver) = (larks.open(bo), larks.open(cy))
    expect giver.texts(css(".length, .caption")) == ["7", "On the line. A rescue makes it 8."]
    expect giver.is_visible("Yesterday can be rescued")
    expect receiver.is_visible("Only a friend can cover you.")
      and not receiver.is_visible("Cover cy")

    giver.click("Cover cy")
    expect giver.is_visible("This rescues yesterday.")
    giver.type("A note to go with it (optional)", "Feel better")
    giver.set_network(each(:ok, :lost_reply(1)))
    giver.click("Give my spare day")
    wait(10s)
    expect giver.is_visible("0 spare days to give") and receiver.is_visible("1 spare day to give")
    expect receiver.texts(css(".rescue :is(h2, strong, q)"))
      == ["Yesterday was rescued", "bo covered cy", "Feel better"]
    expect receiver.texts(css(".length, .caption")) == ["8", "Your longest streak yet."]
    expect receiver.texts(css(".who :is(strong, .spares)"))
      == ["ann", "1 spare", "bo", "cy", "1 spare"]
    recent = receiver.texts(css(".recent .sr-only"))
    expect recent[0] == "Mar 1: Kept"
    expect recent[6..] == ["Mar 7: Kept", "Mar 8: Rescued", "Mar 9: Still open"]
    expect receiver.count(css(".recent .kept")) == 7
      and receiver.count(css(".recent .covered")) == 1
  })
}

test "a friend whose cover is overtaken is told that they've kept their day" {
  play(() => {
    (larks, bo, _) = after_a_week()
    larks.pass_days(1, [larks.ann, bo])
    tab = larks.open(bo)
    tab.click("Cover cy")
    tab.set_network(:late_request(2s))
    tab.click("Give my spare day")
    larks.ann.send(larks.cover("cy", 8))
    expect becomes_true(
      5s,
      () => tab.is_visible("That miss is already covered, so this cost you nothing."),
    )
    expect tab.is_visible("ann covered cy") and tab.is_visible("1 spare day to give")
  })
}

test "a warning that appears while the giver is writing their note stops their next press" {
  play(() => {
    (larks, bo, _) = after_a_week()
    _ = larks.admitted("di")
    larks.pass_days(1, [larks.ann])
    tab = larks.open(bo)
    tab.click("Cover di")
    expect tab.has_text(css("dialog"), "This helps")

    // Di has nothing to give, so after this only Bo can cover Cy.
    larks.ann.send(larks.cover("bo", 8))
    expect becomes_true(5s, () => tab.has_text(css("dialog"), "yesterday is lost"))
    tab.press_in("A note to go with it (optional)", "enter")
    expect larks.board().streak.days == 7 and larks.spare_days() == [0, 1, 1, 0]
  })
}

test "whatever happens while a giver decides, only a second press can waste their spare day" {
  set_time_limit(2m)
  (friend, meanwhile, has_page_heard) = (each("cy", "di"), each(0..6), each(true, false))
  play(() => {
    (larks, bo, cy) = after_a_week()
    di = larks.admitted("di")
    larks.pass_days(1, [larks.ann])
    (tab, note) = (larks.open(bo), "A note to go with it (optional)")
    tab.click("Cover {friend}")
    tab.type(note, "For you")
    expect tab.has_text(css("dialog"), "This helps")
    if not has_page_heard {
      tab.set_network(:late_request(2s))
      tab.press_in(note, "enter")
    }

    other = if friend == "cy" { "di" } else { "cy" }
    match meanwhile {
      0 => larks.ann.send(larks.cover("bo", 8))
      1 => larks.ann.send(larks.cover(other, 8))
      2 => cy.send(larks.cover("bo", 8))
      3 => cy.send(Server.roster.leave(larks.id))
      4 => di.send(Server.roster.leave(larks.id))
      else => larks.check_in([cy, di])
    }

    misses = bo.send(Server.covers.yesterday(larks.id)).misses
    is_useful =
      misses.any(it => it.name.plain == friend and it.effect is some(:helps | :saves_the_day))
    tab.set_network(:ok)
    wait(10s)
    if has_page_heard { tab.press_in(note, "enter") }
    expect tab.is_visible("bo covered {friend}") == is_useful
    if not is_useful {
      expect larks.spare_days()[1] == 1 and tab.is_visible(css("dialog .warning"))
      tab.press_in(note, "enter")
    }

    expect larks.spare_days()[1] == 0 and tab.is_visible(css(".rescue q", text: "For you"))
  })
}

test "with more misses than spare days, the board says that yesterday is lost, and warns a giver" {
  play(() => {
    (larks, bo, _) = after_a_week()
    di = larks.admitted("di")
    move_clock(24h)
    expect larks.open(di).count(css(".rescue button")) == 0
    tab = larks.open(bo)
    expect tab.is_visible("Yesterday can't be rescued") and tab.count(css(".rescue button")) == 3
    expect tab.texts(css(".length, .caption")) == ["0", "Your record is 7 days."]
    tab.click("Cover di")
    expect tab.has_text(css("dialog .warning"), "won't save the streak")
    tab.click("Give my spare day")
    expect tab.is_visible("bo covered di") and tab.is_visible("Yesterday can't be rescued")
  })
}

test "the board says when today's check-in would earn the spare day for a rescue" {
  play(() => {
    larks = Larks()
    larks.pass_days(5, [larks.ann, larks.admitted("bo")])
    larks.pass_days(1, [larks.ann])
    tab = larks.open(larks.ann)
    expect tab.is_visible("Yesterday isn't lost yet") and not tab.is_visible("Cover bo")
    expect tab.texts(css(".length, .caption")) == ["5", "On the line. A rescue makes it 6."]
    expect tab.count(css(".recent .missed")) == 1 and tab.count(css(".recent .missing")) == 1
    tab.click("Check in")
    expect tab.is_visible("Yesterday can be rescued") and tab.is_visible("Cover bo")
  })
}

test "a disabled account's spare day doesn't count toward a rescue until it's enabled again" {
  play(() => {
    (larks, bo, cy) = after_a_week()
    larks.pass_days(1, [larks.ann, bo])
    larks.set_disabled("bo", true)
    larks.ann.send(larks.cover("cy", 8))
    larks.pass_days(1, [cy])
    (tab, home) = (larks.open(cy), cy.open_tab("/"))
    expect tab.is_visible("Yesterday can't be rescued") and tab.count(css(".on-the-line")) == 0
    expect tab.texts(css(".length, .caption")) == ["0", "Your record is 8 days."]
    expect home.texts(css(".days")) == ["0 days"]
      and not home.is_visible("Yesterday needs a rescue")
    for name in ["ann", "bo"] {
      tab.click("Cover {name}")
      expect tab.has_text(css("dialog .warning"), "won't save the streak")
      tab.click("Cancel")
      expect cy.send(larks.cover(name, 9)) fails e and e.message.contains("kept your spare day")
    }

    since = checkpoint()
    set_time(10, 18)
    wait(1m)
    expect since.outgoing_calls("MAIL").is_empty() and larks.spare_days() == [0, 1, 1]

    set_time(10, 19)
    larks.set_disabled("bo", false)
    expect becomes_true(5s, () => tab.is_visible("Yesterday can be rescued"))
    expect tab.texts(css(".length, .caption")) == ["8", "On the line. A rescue makes it 9."]
    cy.send(larks.cover("bo", 9))
    signed_in("bo").send(larks.cover("ann", 9))
    expect larks.board().streak == Streak { days: 9, best: 9, if_rescued: none }
  })
}

test "nor does the spare day that a disabled account's check-in would earn" {
  play(() => {
    larks = Larks()
    bo = larks.admitted("bo")
    larks.pass_days(5, [larks.ann, bo])
    larks.pass_days(1, [bo])
    tab = larks.open(larks.ann)
    expect tab.is_visible("Yesterday isn't lost yet")
    expect tab.texts(css(".length, .caption")) == ["5", "On the line. A rescue makes it 6."]
    larks.set_disabled("bo", true)
    expect becomes_true(5s, () => tab.is_visible("Yesterday can't be rescued"))
    expect tab.texts(css(".length, .caption")) == ["0", "Your record is 5 days."]
  })
}

test "a cover that's still being considered at midnight doesn't move to the next day" {
  play(() => {
    (larks, bo, _) = after_a_week()
    larks.pass_days(1, [larks.ann, bo])
    tab = larks.open(bo)
    tab.click("Cover cy")
    expect tab.is_visible("Give my spare day")
    larks.pass_days(1, [larks.ann, bo])
    expect becomes_true(10s, () => tab.is_visible("Wednesday, March 10, 2027"))
    expect not tab.is_visible("Give my spare day")
  })
}

test "with no streak at stake, the banner only says what a rescue would make it" {
  play(() => {
    larks = Larks()
    (bo, cy) = (larks.admitted("bo"), larks.admitted("cy"))
    larks.pass_days(7, [larks.ann, cy])
    for days in 0..=1 {
      if days == 1 { larks.check_in([larks.ann, bo, cy]) }
      tab = larks.open(cy)
      expect tab.texts(css(".length, .caption")) == ["{days}", "A rescue makes it {days + 1}."]
      expect tab.count(css(".on-the-line")) == 0
      for screen in ["Today", "Pauses", "Members", "Calendar", "Spare Days"] {
        tab.click(css("header a", text: screen))
        expect not tab.screen().lower_ascii().contains("on the line")
      }
    }
  })
}

test "the strip of recent days goes back two weeks, but not past the circle's first day" {
  play(() => {
    larks = Larks()
    (today, first) = each((8, 1), (1, 1), (14, 1), (15, 2))
    larks.pass_days(today - 1, [larks.ann])
    recent = larks.open(larks.ann).texts(css(".recent .sr-only"))
    expect recent.size == today - first + 1
    expect recent[0].starts_with("Mar {first}:") and recent.last() == "Mar {today}: Still open"
  })
}

test "the board says that the organizer is away, and offers the job to whoever has checked in" {
  play(() => {
    (larks, bo, cy) = after_a_week()
    larks.pass_days(2, [bo, cy])
    tab = larks.open(bo)
    expect tab.count(css(".away")) == 0
    larks.pass_days(1, [bo, cy])
    expect becomes_true(10s, () => tab.is_visible("The organizer is away"))
    expect tab.has_text(css(".away"), "ann hasn't checked in") and not tab.is_visible("Take over")
    expect larks.open(larks.ann).texts(css(".away :is(h2, button)")) == ["You've been away"]

    for target in ["Check in", "Take over", "Cancel"] { tab.click(target) }
    expect larks.organizers() == ["ann"]
    for target in ["Take over", "Become the organizer"] { tab.click(target) }
    expect larks.organizers() == ["bo"] and tab.count(css(".away, dialog")) == 0
    expect tab.is_visible("You're now the organizer.")
  })
}

test "a takeover is refused if the organizer checks in, or is replaced, while it's being confirmed" {
  play(() => {
    (larks, bo, cy) = with_ann_away()
    larks.check_in([bo, cy])
    tab = larks.open(bo)
    tab.click("Take over")
    organizer = each("ann", "cy")
    if organizer == "ann" {
      larks.check_in([larks.ann])
    } else {
      cy.send(Server.roster.take_over(larks.id))
    }

    wait(each(0s, 10s))
    tab.click("Become the organizer")
    expect tab.is_visible("You can't take over, since {organizer} is the organizer and isn't away.")
    expect larks.organizers() == [organizer]
  })
}
