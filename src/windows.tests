import test_tabs { BrowserTab, css }
import server/scenarios { becomes_true }
import ./account { joined }
import ./hearing { Class }
import ./main { play }
import ./terms { teacher_with_term }

with scenarios, test_tabs

fn lit_panes(tab: BrowserTab) -> Int { tab.count(css(".pane.lit")) }

test "a family watches the window gain color, until the whole class has filled it" {
  play(() => {
    class = Class()
    tab = class.bo.open_tab("/")
    expect tab.count(css(".pane")) == 4 and lit_panes(tab) == 0

    class.confirm(class.eve, [class.john, class.psalm, class.luke])
    class.confirm(class.noah, [class.luke])
    expect becomes_true(15s, () => tab.is_visible("3 of 4 panes filled")) and lit_panes(tab) == 3
    expect not tab.screen().contains("Eve")

    class.confirm(class.noah, [class.john])
    expect becomes_true(15s, () => tab.is_visible("We filled our window together!"))
    expect lit_panes(tab) == 4
  })
}

test "the same panes are lit, whoever has said the verses" {
  play(() => {
    class = Class()
    class.confirm(each(class.eve, class.noah), [each(class.john, class.luke)])
    tab = class.bo.open_tab("/")
    expect lit_panes(tab) == 1 and tab.count(css(".piece + .pane.lit")) == 1
  })
}

test "a window with no children isn't called complete, and a newcomer is told to wait" {
  play(() => {
    expect teacher_with_term().open_tab("/").is_visible("There are no panes until a child joins.")
    screen = joined("mal").open_tab("/").screen()
    expect screen.contains("Ask the teacher to link you") and not screen.contains("Spring")
  })
}
