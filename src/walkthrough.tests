// The example in README.md, press by press.
import test_tabs { open_tab }
import server/scenarios { becomes_true, wait }
import ./account { join_by_form }
import ./main { play }

test "two friends go from an empty server to being checked in to one circle"
    with scenarios, test_tabs {
  play(() => {
    ann = open_tab("/")
    join_by_form(ann, "Ann")
    ann.click("Start a circle")
    ann.type("Circle name", "Larks")
    ann.type("Your daily habit", "Run")
    ann.click("Start the circle")
    ann.click("Members")
    code = ann.value("Invitation link").cut_text("/join/").1 else panic("that isn't the link")

    bo = open_tab("/join/{code}", browser: "private")
    join_by_form(bo, "Bo")
    bo.type("Your daily habit", "Read")
    bo.click("Ask to join")
    wait(5s)
    for target in ["Admit", "Today", "Check in"] { ann.click(target) }
    wait(5s)
    for target in ["You're in. Go to the board", "Check in"] { bo.click(target) }
    for tab in [ann, bo] {
      expect becomes_true(5s, () => tab.is_visible("2 of 2 in"))
      expect tab.is_visible("Everyone's in. Today counts!")
    }
  })
}
