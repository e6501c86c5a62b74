import test_tabs { css }
import server/scenarios { becomes_true, move_clock, wait }
import ./friends { Larks, after_a_week }
import ./main { play }

with scenarios, test_tabs

test "the board says who is still missing, and follows friends as they check in" {
  play(() => {
    (larks, bo, cy) = after_a_week()
    _ = larks.admitted("di")
    larks.grant_pause("di", 8, 8)
    tab = larks.open(larks.ann)
    tab.type("A note for your friends (optional)", "In the rain")
    tab.click("Check in")
    expect tab.is_visible("Still missing: bo and cy.") and tab.is_visible("1 of 3 in")
    expect tab.texts(css(".who strong")) == ["bo", "cy", "ann", "di"]
    expect tab.texts(css(".spares")) == ["1 spare", "1 spare", "1 spare"]
    expect tab.is_visible("In the rain") and tab.is_visible("Paused")
    expect tab.is_visible("The day ends in 14 hours, at midnight in UTC.")

    larks.check_in([bo, cy])
    expect becomes_true(5s, () => tab.is_visible("Everyone's in. Today counts!"))
  })
}

test "the punch card fills up to a spare day, and an undo takes it back" {
  play(() => {
    larks = Larks()
    larks.pass_days(6, [larks.ann])
    tab = larks.open(larks.ann)
    tab.click("Check in")
    expect tab.is_visible("That's seven. You've earned a spare day!")
    expect tab.is_visible("1 spare day to give") and tab.count(css(".punched")) == 0
    wait(1s)
    tab.click("Undo")
    expect tab.is_visible("0 spare days to give") and tab.count(css(".punched")) == 6
    expect tab.is_visible("1 more check-in earns the next.")
  })
}

test "a check-in counts once, whatever the network does" {
  play(() => {
    larks = Larks()
    tab = larks.open(larks.ann)
    tab.set_network(each(:lost_request(1), :lost_reply(1), :repeat(5s)))
    tab.click("Check in")
    wait(45s)
    expect tab.is_visible("Done for today") and tab.count(css(".punched")) == 1
    expect not tab.has_text(css("body"), "already checked in")
  })
}

test "a check-in that arrives after midnight doesn't count for the new day" {
  play(() => {
    larks = Larks()
    tab = larks.open(larks.ann)
    tab.set_network(:late_request(1.5s))
    tab.click("Check in")
    move_clock(15h)
    expect becomes_true(
      5s,
      () => tab.is_visible("That day is over. Only a friend can cover it now."),
    )
    expect tab.is_visible("Tuesday, March 2, 2027") and tab.count(css(".punched")) == 0
  })
}
