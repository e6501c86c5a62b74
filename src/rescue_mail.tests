import error
import tasks
import server/jobs { Queue }
import server/scenarios { Checkpoint, checkpoint, kill, run_command, set_peer, start, wait }
import ./friends {
  Larks, after_a_fortnight, after_a_week, all_four, mail_counts, mails_to, set_time, subjects_to,
}
import ./main { play, play_beside }
import ./offers
import ./roster
import ./state { database }

with scenarios

test "someone whose offer was used gets one email, and nobody else gets any" {
  play(() => {
    (larks, bo, _, di) = after_a_fortnight()
    larks.offer(larks.ann)
    (since, both_miss) = (checkpoint(), each(false, true))
    if not both_miss { larks.check_in([di]) }
    larks.pass_days(1, [larks.ann, bo])
    set_time(16, 18)
    wait(1m)
    larks.check_in([larks.ann])
    wait(1m)
    expect mail_counts(since, all_four) == [1, 0, 0, 0]
    (whom, left) = if both_miss { ("cy and di", "0 spare days") } else { ("cy", "1 spare day") }
    expect mails_to("ann", since)[0].trim().lines() == [
      "Your standing offer in Larks covered {whom} for March 15.",
      "That made the streak 15 days, and left you {left}.",
      "",
      "https://app.example/circles/{larks.id}",
    ]
  })
}

type Meanwhile = nothing | day_ends | turns_them_off | leaves | is_disabled

test "a receipt that's held up is sent later, unless it's no longer wanted" {
  play(() => {
    (larks, bo, _, di) = after_a_fortnight()
    larks.offer(bo)
    larks.pass_days(1, [larks.ann, bo, di])
    set_peer("smtp", :down)
    set_time(16, 18)
    wait(5s)
    meanwhile = Meanwhile.all[each(0..Meanwhile.all.size)]
    match meanwhile {
      :nothing => {}
      :day_ends => set_time(17, 0, 5)
      :turns_them_off => bo.send(Server.offers.set_email(larks.id, false))
      :leaves => bo.send(Server.roster.leave(larks.id))
      :is_disabled => larks.set_disabled("bo", true)
    }

    since = checkpoint()
    set_peer("smtp", :ok)
    wait(3m)
    expect mail_counts(since, all_four)
      == [0, if meanwhile is :nothing | :day_ends { 1 } else { 0 }, 0, 0]
  })
}

// Stands in for a release that stopped trying after three days.
fn give_up_on_every_letter(_program: Str) -> u8 {
  with saved_state.Store = database.open(state.store_options) {
    tasks.limit_waits(1m, () => {
      Outbox<Letter> {}.run_calls(
        database,
        :one_peer,
        _ => fail jobs.give_up(error.other("it's been days")),
      )
    })
  } catch _ {
    return 1
  }

  0
}

test "a receipt that an earlier release gave up on is sent, once" {
  play_beside(give_up_on_every_letter, () => {
    (larks, bo, _, di) = after_a_fortnight()
    larks.offer(bo)
    larks.pass_days(1, [larks.ann, bo, di])
    set_peer("smtp", :down)
    set_time(16, 18)
    wait(5s)
    kill()
    since = checkpoint()
    expect run_command("", program: "earlier").exit_code == 0
    set_peer("smtp", :ok)
    for _ in 0..2 {
      start([])
      wait(11m)
      expect mail_counts(since, all_four) == [0, 1, 0, 0]
    }
  })
}

test "if offers can't rescue yesterday, those who could are told once" {
  play(() => {
    (larks, bo, _, di) = after_a_fortnight()
    larks.offer(larks.ann, keep_back: 1)
    di.send(Server.offers.set_email(larks.id, false))
    larks.pass_days(1, [larks.ann, bo])
    since = checkpoint()
    set_time(16, 17, 58)
    wait(1m)
    expect mail_counts(since, all_four) == [0, 0, 0, 0]
    wait(2m)
    expect mail_counts(since, all_four) == [1, 1, 1, 0]
    for name in ["ann", "bo", "cy"] {
      expect mails_to(name, since)[0].trim().lines() == [
        "The streak of 14 days in Larks is on the line.",
        "cy and di missed March 15, and standing offers can't rescue it.",
        "You have a spare day to give. The deadline is midnight at the end of March 16, in UTC.",
        "",
        "https://app.example/circles/{larks.id}",
      ]
    }

    larks.check_in([bo])
    wait(1m)
    start([])
    set_time(16, 21)
    bo.send(larks.cover("cy", 15))
    wait(1m)
    expect mail_counts(since, all_four) == [2, 1, 1, 0]
      and mails_to("ann", since)[1].contains("covered di")
  })
}

test "an appeal names everyone who missed, and gives the deadline in the circle's zone" {
  play(() => {
    (larks, _, _, _) = after_a_fortnight("America/New_York")
    larks.pass_days(1, [larks.ann])
    since = checkpoint()
    set_time(16, 22)
    expect mail_counts(since, all_four, after: 1m) == [1, 1, 1, 1]
    expect subjects_to("ann", since) == ["Your streak is on the line"]
    expect mails_to("ann", since)[0].lines()[1..3] == [
      "bo, cy and di missed March 15, and standing offers can't rescue it.",
      "You have a spare day to give. The deadline is midnight at the end of March 16, in America/New York.",
    ]
  })
}

test "nobody is asked to cover their own miss, or to give a day that they don't have" {
  play(() => {
    (larks, bo, cy, di) = after_a_fortnight()
    if each(true, false) { larks.offer(cy) }
    ed = larks.admitted("ed")
    larks.pass_days(1, [larks.ann, bo, di, ed])
    since = checkpoint()
    set_time(16, 18)
    wait(1m)
    expect mail_counts(since, all_four) == [1, 1, 0, 1] and mails_to("ed", since).is_empty()
  })
}

test "friends are asked about a third miss running, but not when no streak is on the line" {
  play(() => {
    (larks, bo, cy, di) = after_a_fortnight()
    for member in [larks.ann, bo] { larks.offer(member) }
    expected: List<List<Int>> = [[1, 0, 0, 0], [0, 1, 0, 0], [1, 1, 0, 1], [0, 0, 0, 0]]
    for day in 16..=19 {
      larks.check_in([larks.ann, bo, if day == 19 { cy } else { di }])
      since = checkpoint()
      set_time(day, 18)
      wait(1m)
      expect mail_counts(since, all_four) == expected[day - 16]
    }
  })
}

test "a server that was down sends the evening's emails, but none after midnight" {
  play(() => {
    (larks, bo, _, di) = after_a_fortnight()
    has_offer = each(true, false)
    if has_offer { larks.offer(larks.ann) }
    larks.pass_days(1, [larks.ann, bo, di])
    set_time(16, 17)
    kill()
    (since, is_in_time) = (checkpoint(), each(true, false))
    if is_in_time { set_time(16, 23) } else { set_time(17, 0, 5) }
    for _ in 0..2 {
      start([])
      wait(1m)
    }

    expected = if has_offer { [1, 0, 0, 0] } else { [1, 1, 0, 1] }
    expect mail_counts(since, all_four) == if is_in_time { expected } else { [0, 0, 0, 0] }
  })
}

// How many emails Ann, Bo and Cy then get.
table Delay      | ann: Int | bo: Int | cy: Int {
  nothing        | 1        | 1       | 1
  bo_covers_cy   | 1        | 0       | 1
  bo_leaves      | 1        | 0       | 1
  bo_is_disabled | 1        | 0       | 1
  is_rescued     | 0        | 0       | 0
  is_lost        | 0        | 0       | 0
  day_ends       | 0        | 0       | 0
}

test "an appeal that's held up is only sent to those who can still act on it" {
  play(() => {
    larks = Larks()
    (bo, cy, di) = (larks.admitted("bo"), larks.admitted("cy"), larks.admitted("di"))
    larks.pass_days(7, [larks.ann, bo, cy, di])
    larks.pass_days(1, [larks.ann, bo])
    set_peer("smtp", :down)
    set_time(9, 18)
    wait(5s)
    delay = Delay.all[each(0..Delay.all.size)]
    match delay {
      :nothing => {}
      :bo_covers_cy => bo.send(larks.cover("cy", 8))
      :bo_leaves => bo.send(Server.roster.leave(larks.id))
      :bo_is_disabled => larks.set_disabled("bo", true)
      :is_rescued => {
        cy.send(larks.cover("di", 8))
        di.send(larks.cover("cy", 8))
      }
      :is_lost => for member in [bo, cy, di] { member.send(Server.roster.leave(larks.id)) }
      :day_ends => set_time(10, 0, 5)
    }

    since = checkpoint()
    set_peer("smtp", :ok)
    wait(3m)
    expect mail_counts(since) == [delay.ann, delay.bo, delay.cy]
  })
}

// Reads the news in a letter that was queued before receipts and appeals had those names.
fn saved_news(news: Str) -> News {
  saved = `{"circle_id":"larks","person_id":"bo","day":"2027-03-08","news":` + news + "}"
  json.decode_saved<Letter>(saved).news
}

expect saved_news(`"friend_needed"`) == :appeal

expect saved_news(`{"offer_used":{"friend_ids":["cy"],"streak":8,"spare_days":0}}`)
  == :receipt(Receipt { friend_ids: ["cy"], streak: 8, spare_days: 0 })
