import test_tabs { BrowserTab, css }
import server/scenarios { becomes_true }
import ./account { joined }
import ./helpers { Class, teacher_with_term }
import ./main { play }
import ./terms

with scenarios, test_tabs

fn lit_panes(tab: BrowserTab) -> Int { tab.count(css(".pane.lit")) }

test "a family watches the window gain color, until the whole class has filled it" {
  play(() => {
    class = Class()
    tab = class.bo.open_tab("/")
    expect tab.count(css(".pane")) == 4 and lit_panes(tab) == 0

    class.confirm(class.eve, [class.john, class.psalm, class.luke])
    class.confirm(class.noah, [class.luke])
    expect becomes_true(15s, () => tab.is_visible("3 of 4 panes filled")) and lit_panes(tab) == 3
    expect not tab.screen().contains("Eve")

    class.confirm(class.noah, [class.john])
    expect becomes_true(15s, () => tab.is_visible("We filled our window together!"))
    expect lit_panes(tab) == 4
  })
}

test "the same panes are lit, whoever has said the verses" {
  play(() => {
    class = Class()
    class.confirm(each(class.eve, class.noah), [each(class.john, class.luke)])
    tab = class.bo.open_tab("/")
    expect lit_panes(tab) == 1 and tab.count(css(".piece + .pane.lit")) == 1
  })
}

test "a window with no children isn't called complete, and a newcomer is told to wait" {
  play(() => {
    expect teacher_with_term().open_tab("/").is_visible("There are no panes until a child joins.")
    screen = joined("mal").open_tab("/").screen()
    expect screen.contains("Ask the teacher to link you") and not screen.contains("Spring")
  })
}

test "the gallery keeps each term's window, with the latest first" {
  play(() => {
    class = Class()
    class.confirm(class.eve, [class.john])
    class.teacher.send(Server.terms.finish(1))
    class.teacher.send(Server.terms.start(terms.Plan { name: "Summer", share: 3, picture: :tree }))
    tab = class.bo.open_tab("/windows")
    expect tab.texts(css("figcaption h2, figcaption p"))
      == ["Summer", "0 of 6 panes filled", "Spring", "1 of 4 panes filled"]

    tab.click("Show Spring large")
    expect tab.attribute(css(".stained-glass"), "aria-label")
      == "The dove and the rainbow. 1 of 4 panes filled"
    expect joined("mal").open_tab("/windows/1").is_visible("We can't find that window.")
  })
}

test "the classroom's screen lights a pane as it's confirmed, and has nobody's name on it" {
  play(() => {
    class = Class()
    projector = class.teacher.open_tab("/windows/1")
    class.confirm(class.eve, [class.john])
    expect becomes_true(15s, () => lit_panes(projector) == 1)
    expect ["Eve", "Noah", "Admin"].all(name => not projector.screen().contains(name))
  })
}

// Says of each pane, in the order that they're drawn, whether it's lit.
fn lights(tab: BrowserTab) -> List<Bool> {
  (pieces, panes) = (tab.count(css(".stained-glass .piece")), tab.count(css(".pane")))
  List.filled_by(panes, i => tab.count(css(".pane.lit:nth-child({pieces + i + 1})")) == 1)
}

test "each verse lights the next pane in order, whoever says it, and the last goes out first" {
  play(() => {
    class = Class()
    (first, second) = each((class.eve, class.noah), (class.noah, class.eve))
    said = [(first, class.luke), (second, class.john), (second, class.psalm), (first, class.john)]
    for earlier, (child, verse) in said {
      class.confirm(child, [verse])
      expect lights(class.bo.open_tab("/windows/1")) == List.filled_by(4, i => i <= earlier)
    }

    class.take_back(first, class.luke)
    expect lights(class.bo.open_tab("/windows/1")) == [true, true, true, false]
  })
}
