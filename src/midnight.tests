// A check-in that's begun on one day, and sent on the next.
import test_tabs { BrowserTab, css }
import server/scenarios { becomes_true, wait }
import ./calendar
import ./friends { Larks, after_a_week, set_time }
import ./main { play }

with scenarios, test_tabs

const note = "A note for your friends (optional)"
const warning = "You began this on a day that's now over"

fn is_warned(tab: BrowserTab) -> Bool { tab.has_text(css("body"), warning) }

// The day of March and the note of each of Bo's check-ins since the first week.
fn bos_check_ins(larks: Larks) -> List<(Int, Text)> {
  larks.ann.send(Server.calendar.month(larks.id, none)).days[7..].filter_map(day => {
    entry = try day.entries.first_where(it => it.name == "bo" and it.standing is :checked_in)
    (Int(day.date.day), entry.note)
  })
}

fn press_while_offline(tab: BrowserTab) {
  tab.set_network(:offline)
  tab.click("Check in")
  expect becomes_true(45s, () => tab.has_text(css("body"), "The server can't be reached"))
  tab.set_network(:ok)
}

fn await_march(tab: BrowserTab, day: Int) {
  expect becomes_true(45s, () => tab.has_text(css("main > header"), "March {day}, 2027"))
  wait(1s)
}

test "a check-in whose press failed before midnight is stopped once after it, and keeps its note" {
  play(() => {
    (larks, bo, _) = after_a_week()
    set_time(8, 23, 58)
    (tab, typed) = (larks.open(bo), each("Ran 5k on Monday", "", "x".repeat(141)))
    if typed != "" { tab.type(note, typed) }
    if typed.size > 140 {
      tab.click("Check in")
      expect tab.is_visible("Keep it to 140 characters.")
    } else {
      press_while_offline(tab)
    }

    set_time(9, 0, 2)
    await_march(tab, 9)
    kept = typed.first_bytes(140)
    if kept != typed { tab.type(note, kept) }
    tab.click("Check in")
    expect is_warned(tab) and tab.value(note) == kept and bos_check_ins(larks).is_empty()
    wait(1s)
    tab.click("Check in")
    expect tab.is_visible("Done for today") and bos_check_ins(larks) == [(9, Text(kept))]
  })
}

test "a press that fails and is made again that day brings no warning, then or the next morning" {
  play(() => {
    (larks, bo, _) = after_a_week()
    set_time(8, 23, 50)
    tab = larks.open(bo)
    press_while_offline(tab)
    set_time(8, 23, 55)
    wait(5s)
    tab.click("Check in")
    expect tab.is_visible("Done for today") and not is_warned(tab)
    set_time(9, 8)
    await_march(tab, 9)
    tab.click("Check in")
    expect not is_warned(tab) and bos_check_ins(larks).map(it => it.0) == [8, 9]
  })
}
