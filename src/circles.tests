import test_tabs { css, open_tab }
import server/scenarios
import ./account { join_by_form, joined }
import ./main { play }

with scenarios

test "a newcomer starts a circle" with test_tabs {
  play(() => {
    tab = open_tab("/")
    join_by_form(tab, "ann")
    tab.type("Circle name", "Larks")
    tab.type("Your daily habit", "Run")
    tab.click("Start the circle")
    expect tab.texts(css("li")) == ["Larks"]
  })
}

test "a circle needs a real time zone" {
  play(() => {
    expect joined("ann").send(Server.circles.start("Larks", "Run", "Mars/Olympus")) fails e
      and e.message == "Choose a time zone from the list."
  })
}
