// Check-ins around midnight, such as one that's begun on one day and sent on the next.
import random
import test_tabs { BrowserTab, css }
import server/scenarios { TestClient, becomes_true, move_clock, wait }
import ./calendar
import ./circles
import ./friends { Larks, after_a_week, set_time }
import ./main { play }

with scenarios, test_tabs

const note = "A note for your friends (optional)"
const warning = "You began this on a day that's now over"

// An earlier warning can linger in the page's notices, so this reads only the form.
fn is_warned(tab: BrowserTab) -> Bool { tab.texts(css("form")).any(it => it.contains(warning)) }

// The day of March and the note of each of Bo's check-ins since the first week.
fn bos_check_ins(larks: Larks) -> List<(Int, Text)> {
  larks.ann.send(Server.calendar.month(larks.id, none)).days[7..].filter_map(day => {
    entry = try day.entries.first_where(it => it.name == "bo" and it.standing is :checked_in)
    (Int(day.date.day), entry.note)
  })
}

fn press_while_offline(tab: BrowserTab) {
  tab.set_network(:offline)
  tab.click("Check in")
  expect becomes_true(45s, () => tab.has_text(css("body"), "The server can't be reached"))
  tab.set_network(:ok)
}

fn await_march(tab: BrowserTab, day: Int) {
  expect becomes_true(45s, () => tab.has_text(css("main > header"), "March {day}, 2027"))
  wait(1s)
}

test "a check-in that arrives after midnight doesn't count for the new day" {
  play(() => {
    larks = Larks()
    tab = larks.open(larks.ann)
    tab.set_network(:late_request(1.5s))
    tab.click("Check in")
    move_clock(15h)
    expect becomes_true(
      5s,
      () => tab.is_visible("That day is over. Only a friend can cover it now."),
    )
    expect tab.is_visible("Tuesday, March 2, 2027") and tab.count(css(".punched")) == 0
  })
}

test "a check-in that was begun before midnight only counts for the new day if it's sent again" {
  play(() => {
    larks = Larks()
    move_clock(14h + 59m)
    tab = larks.open(larks.ann)
    tab.type(note, "Just made it")
    expect becomes_true(70s, () => tab.is_visible("Tuesday, March 2, 2027"))
    tab.press_in(note, "enter")
    expect larks.board().members[0].entry.standing is :missing
    expect tab.has_text(css("form"), "now over") and tab.value(note) == "Just made it"
    wait(1s)
    tab.press_in(note, "enter")
    expect tab.is_visible("Done for today")
  })
}

test "a board that was left open overnight takes the morning's check-in at once" {
  play(() => {
    larks = Larks()
    tab = larks.open(larks.ann)
    if each(true, false) {
      tab.type(note, "In the rain")
      tab.click("Check in")
    }

    move_clock(24h)
    expect becomes_true(10s, () => tab.is_visible("Tuesday, March 2, 2027"))
    wait(1s)
    tab.click("Check in")
    expect tab.is_visible("Done for today")
  })
}

test "a check-in whose press failed before midnight is stopped once after it, and keeps its note" {
  play(() => {
    (larks, bo, _) = after_a_week()
    set_time(8, 23, 58)
    (tab, typed) = (larks.open(bo), each("Ran 5k on Monday", "", "x".repeat(141)))
    tab.set_storage_full(each(false, true))
    if typed != "" { tab.type(note, typed) }
    if typed.size > 140 {
      tab.click("Check in")
      expect tab.is_visible("Keep it to 140 characters.")
    } else {
      press_while_offline(tab)
    }

    set_time(9, 0, 2)
    await_march(tab, 9)
    kept = typed.first_bytes(140)
    if kept != typed { tab.type(note, kept) }
    tab.click("Check in")
    expect is_warned(tab) and tab.value(note) == kept and bos_check_ins(larks).is_empty()
    wait(1s)
    tab.click("Check in")
    expect tab.is_visible("Done for today") and bos_check_ins(larks) == [(9, Text(kept))]
  })
}

test "a press that fails and is made again that day brings no warning, then or the next morning" {
  play(() => {
    (larks, bo, _) = after_a_week()
    set_time(8, 23, 50)
    tab = larks.open(bo)
    press_while_offline(tab)
    set_time(8, 23, 55)
    wait(5s)
    tab.click("Check in")
    expect tab.is_visible("Done for today") and not is_warned(tab)
    set_time(9, 8)
    await_march(tab, 9)
    tab.click("Check in")
    expect not is_warned(tab) and bos_check_ins(larks).map(it => it.0) == [8, 9]
  })
}

test "a check-in that's saved before midnight and answered after it leaves the next day's form blank" {
  play(() => {
    (larks, bo, _) = after_a_week()
    set_time(8, 23, 58)
    tab = larks.open(bo)
    tab.type(note, "Ran 5k on Monday")
    tab.set_network(:late_reply(1.5s))
    tab.click("Check in")
    set_time(9, 0, 2)
    wait(5s)
    await_march(tab, 9)
    tab.click("Check in")
    expect not is_warned(tab) and bos_check_ins(larks) == [(8, "Ran 5k on Monday"), (9, "")]
  })
}

test "a check-in that's begun in one circle doesn't stop a press in another" {
  play(() => {
    (larks, bo, _) = after_a_week()
    owls = bo.send(Server.circles.start("Owls", "Read", "UTC"))
    set_time(8, 23, 58)
    tab = larks.open(bo)
    tab.type(note, "Ran 5k on Monday")
    set_time(9, 0, 2)
    tab.visit("/circles/{owls}")
    await_march(tab, 9)
    tab.click("Check in")
    expect tab.is_visible("Done for today")

    tab.visit("/circles/{larks.id}")
    await_march(tab, 9)
    tab.click("Check in")
    expect is_warned(tab) and bos_check_ins(larks).is_empty()
  })
}

// ## Any way there

type Step =
  | types
  | presses
  | double_clicks
  | presses_offline
  | presses_with_a_long_note
  | reloads
  | looks_at_another_screen
  | checks_in_on_another_device

// `begun_on` is the day on which Bo began the check-in that he hasn't made, or was last warned.
data Story { day: Int = 8, begun_on: Int? = none, days_in: List<Int> = [], warnings: Int = 0 }

// Once a field has gone from under the cursor, Chromium's page takes no typing until a click.
fn write_note(tab: BrowserTab, text: Str) {
  tab.click(note)
  tab.type(note, text)
  expect tab.value(note) == text
}

fn Story.take_step(edit self, step: Step, larks: Larks, bo: TestClient, tab: BrowserTab) {
  if @days_in.has(@day) and step is not :reloads { return }
  match step {
    :types => {
      write_note(tab, "Ran 5k")
      @begun_on = @begun_on else @day
    }
    :presses | :double_clicks | :presses_offline | :presses_with_a_long_note => @press(step, tab)
    :reloads => tab.reload()
    :looks_at_another_screen => for link in ["Pauses", "Today"] { tab.click(link) }
    :checks_in_on_another_device => {
      larks.check_in([bo])
      @finish()
    }
  }

  wait(5s)
  expect bos_check_ins(larks).map(it => it.0) == @days_in
}

fn Story.press(edit self, step: Step, tab: BrowserTab) {
  is_late = (@begun_on else @day) < @day
  @begun_on = @day
  if is_late { @warnings += 1 }
  if step is :presses_with_a_long_note { write_note(tab, "x".repeat(141)) }
  if step is :presses_offline and not is_late {
    press_while_offline(tab)
  } else if step is :double_clicks {
    tab.double_click("Check in")
  } else {
    tab.click("Check in")
  }

  expect is_warned(tab) == is_late
  if step is :presses_with_a_long_note { write_note(tab, "Ran 5k") }
  if step is :presses | :double_clicks and not is_late { @finish() }
}

fn Story.finish(edit self) {
  @days_in.push(@day)
  @begun_on = none
}

test "a press is stopped just if its check-in was begun on an earlier day, and only once" {
  set_time_limit(5m)
  var dice = random.new(each(0..4))
  play(() => {
    (larks, bo, _) = after_a_week()
    var story = Story {}
    tab = larks.open(bo)
    while story.day < 31 {
      for _ in 0..dice.below(4) {
        story.take_step(Step.all[dice.below(Step.all.size)], larks, bo, tab)
      }

      story.day += 1
      set_time(story.day, 0, 2)
      await_march(tab, story.day)
    }

    // Otherwise this would hardly test midnight.
    expect story.warnings >= 3 and story.days_in.size >= 3
  })
}
