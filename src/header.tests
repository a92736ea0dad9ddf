// The links in the header, which is on every screen but the large window.
import test_tabs { css }
import server/scenarios
import ./just_said { Sunday }
import ./main { play }

with scenarios, test_tabs

test "Today opens a teacher's line, and a parent's verses" {
  play(() => {
    class = Sunday()
    for screen in ["windows", "class", "term", "people", "account", "children/{class.eve}"] {
      tab = class.teacher.open_tab("/{screen}")
      tab.click("Today")
      expect tab.texts(css("h1")) == ["Who to hear next"]
    }

    for screen in ["windows", "account"] {
      tab = class.ann.open_tab("/{screen}")
      tab.click("Today")
      expect tab.texts(css("h1")) == ["Eve's verses"]
    }
  })
}
