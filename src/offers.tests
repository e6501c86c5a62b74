import test_tabs { css }
import server/scenarios { move_clock, wait }
import ./friends { Larks, after_a_fortnight }
import ./main { play }
import ./roster

with scenarios

test "nobody starts with an offer, and each member makes, changes and withdraws their own" {
  play(() => {
    larks = Larks()
    (bo, _) = (larks.admitted("bo"), larks.admitted("cy"))
    expect larks.terms(bo) is none
    larks.offer(bo, keep_back: 30, left_out: ["cy"])
    expect larks.terms(bo) == Terms { keep_back: 30, left_out: [larks.id_of("cy")] }
    expect larks.terms(larks.ann) is none

    larks.offer(bo)
    larks.ann.send(Server.offers.withdraw(larks.id))
    expect larks.terms(bo) == Terms { keep_back: 0, left_out: [] }
    bo.send(Server.offers.withdraw(larks.id))
    expect larks.terms(bo) is none
  })
}

test "an offer that says anything else is refused, and leaves the old one as it was" {
  play(() => {
    larks = Larks()
    (_, _) = (larks.admitted("bo"), larks.applicant("cy"))
    larks.offer(larks.ann, keep_back: 2)
    saved = Terms { keep_back: 2, left_out: [] }
    (ann_id, bo_id, cy_id) = (larks.id_of("ann"), larks.id_of("bo"), larks.id_of("cy"))
    wrong_lists: List<List<Text>> = [[ann_id], [cy_id], [bo_id, "nobody"], [bo_id, bo_id]]
    for left_out in wrong_lists {
      change = Edit<Terms?>.of(saved, Terms { keep_back: 0, left_out })
      expect larks.ann.send(Server.offers.save(larks.id, change)) fails e and e.kind is :invalid
    }

    for days in ["31", "-1", "1.5", "null"] { expect post_keep_back(larks, days) == 400 }
    expect larks.terms(larks.ann) == saved
    expect post_keep_back(larks, "30") == 200
  })
}

// Changes Ann's offer from 2 to what a page's types wouldn't let it send, and returns the status.
fn post_keep_back(larks: Larks, days: Str) -> Int {
  change = `{"was":{"keep_back":2,"left_out":[]},"now":{"keep_back":` + days + `,"left_out":[]}}`
  body: Text = "\{\"circle_id\":\"{larks.id}\",\"change\":{change}}"
  larks.ann.post("/_calls/offers/save", body).status()
}

test "a form that was left open doesn't bring back an offer that has been withdrawn" {
  play(() => {
    larks = Larks()
    larks.offer(larks.ann)
    stale = Edit<Terms?>.of(larks.terms(larks.ann), Terms { keep_back: 1, left_out: [] })
    larks.ann.send(Server.offers.withdraw(larks.id))
    expect larks.ann.send(Server.offers.save(larks.id, stale)) fails _
    expect larks.terms(larks.ann) is none
  })
}

test "an offer is gone once its owner has left or been removed" {
  play(() => {
    larks = Larks()
    bo = larks.admitted("bo")
    larks.offer(bo)
    if each(true, false) {
      bo.send(Server.roster.leave(larks.id))
    } else {
      larks.ann.send(Server.roster.remove(larks.id, larks.id_of("bo")))
    }

    larks.readmit(bo, "bo")
    expect larks.terms(bo) is none
  })
}

test "someone stays left out if they leave and come back, though the offer is edited meanwhile" {
  play(() => {
    larks = Larks()
    (bo, bo_id) = (larks.admitted("bo"), larks.id_of("bo"))
    larks.offer(larks.ann, left_out: ["bo"])
    move_clock(each(0h, 24h))
    bo.send(Server.roster.leave(larks.id))
    expect larks.ann.send(Server.offers.mine(larks.id)).friends
      == [Candidate { id: bo_id, name: Name { plain: "bo", told_apart: "bo (has left)" } }]
    larks.offer(larks.ann, keep_back: 1, left_out: ["bo"])
    larks.readmit(bo, "bo")
    expect larks.terms(larks.ann) == Terms { keep_back: 1, left_out: [bo_id] }
  })
}

test "an offer is made, changed and withdrawn beside the spare days" with test_tabs {
  play(() => {
    larks = Larks("America/New_York")
    (_, _) = (larks.admitted("bo"), larks.admitted("cy"))
    tab = larks.open(larks.ann)
    tab.click("Make an offer")
    expect tab.has_text(css("dialog"), "From 18:00 until midnight in America/New York")
    expect tab.has_text(css("dialog"), "within a minute")
      and tab.has_text(css("dialog"), "no page open")
    tab.click("Save your offer")
    expect tab.is_visible("It's good for any friend, and keeps nothing back.")

    wait(1s)
    tab.click("Change your offer")
    tab.type("Spare days to keep back", each("31", "-1"))
    tab.click("Save your offer")
    expect tab.is_visible("Keep back from 0 to 30 spare days.")
    tab.type("Spare days to keep back", "2")
    tab.type("Friends to leave out", "c")
    tab.click(css("[role=option]", text: "cy"))
    tab.click("Save your offer")
    expect tab.is_visible("It's good for any friend but cy, and keeps 2 spare days back.")
    expect larks.terms(larks.ann) == Terms { keep_back: 2, left_out: [larks.id_of("cy")] }

    tab.click("Withdraw it")
    expect tab.is_visible("Make an offer") and larks.terms(larks.ann) is none
  })
}

test "the form keeps someone left out who has gone, and tells namesakes apart" with test_tabs {
  play(() => {
    larks = Larks()
    (bo, cy, di) = (larks.admitted("bo"), larks.admitted("cy"), larks.admitted("di"))
    larks.offer(larks.ann, left_out: ["bo", "cy"])
    bo.send(Server.roster.leave(larks.id))
    _ = di.send(Server.account.rename(Edit.of("di", each("cy", "cy "))))
    _ = cy.send(Server.roster.set_habit(larks.id, Edit.of("Read", "Swim")))
    tab = larks.open(larks.ann)
    tab.click("Change your offer")
    tab.type("Spare days to keep back", "1")
    tab.click("Save your offer")
    expect tab.is_visible(
      "It's good for any friend but cy (Swim) and bo (has left), and keeps 1 spare day back."
    )
  })
}

const will_rescue = "As things stand, standing offers will rescue yesterday at 18:00."
const step_in = "Standing offers can't rescue yesterday, so a friend has to step in."

test "every board says that offers will rescue yesterday, and only the payer's says who"
    with test_tabs {
  play(() => {
    (larks, bo, cy, di) = after_a_fortnight()
    larks.offer(larks.ann)
    larks.pass_days(1, [larks.ann, bo, di])
    expect larks.open(larks.ann).texts(css(".forecast")) == ["{will_rescue} Yours would cover cy."]
    for member in [bo, cy, di] {
      expect larks.open(member).texts(css(".forecast")) == [will_rescue]
    }
  })
}

test "the forecast follows the offers and the covers, and goes with the danger" with test_tabs {
  play(() => {
    (larks, bo, _, _) = after_a_fortnight()
    larks.offer(larks.ann, keep_back: 1)
    larks.pass_days(1, [larks.ann, bo])
    tab = larks.open(larks.ann)
    expect tab.texts(css(".forecast")) == [step_in]
    larks.offer(larks.ann)
    wait(5s)
    expect tab.texts(css(".forecast")) == ["{will_rescue} Yours would cover cy and di."]
    bo.send(larks.cover("cy", 15))
    wait(5s)
    expect tab.texts(css(".forecast")) == ["{will_rescue} Yours would cover di."]
    bo.send(larks.cover("di", 15))
    wait(5s)
    expect tab.count(css(".forecast")) == 0
  })
}

test "the forecast doesn't count on a disabled account, or on a streak that's already lost" {
  play(() => {
    (larks, bo, _, di) = after_a_fortnight()
    asking = Server.offers.forecast(larks.id)
    larks.offer(bo)
    larks.pass_days(1, [larks.ann, bo, di])
    larks.set_disabled("bo", true)
    expect di.send(asking) == :needs_a_friend
    larks.set_disabled("bo", false)
    expect di.send(asking) == :will_rescue([])
    move_clock(24h)
    expect di.send(asking) == :nothing_at_stake
  })
}
