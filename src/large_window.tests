// The whole class reads the large window, so nothing from a teacher's other screens may reach it.
import calls { Edit }
import test_tabs { BrowserTab, css }
import server/scenarios { becomes_true, wait }
import ./just_said { Sunday }
import ./main { play }
import ./own_shares { sharing }
import ./terms { Plan }
import ./verses { march }

with scenarios, test_tabs

// Watches the large window for longer than any message lasts.
fn stays_nameless(tab: BrowserTab, progress: Str) {
  for _ in 0..7 {
    expect tab.address() == "/windows/1" and tab.is_visible(progress)
    shown = tab.title() + tab.screen()
    expect ["Eve", "Noah", "star", "share"].filter(word => shown.contains(word)) == []
    wait(1s)
  }
}

test "the news of a star or a pane stays on the child's record" {
  play(() => {
    class = Sunday()
    _ = class.teacher.send(sharing(class.eve, 1))
    (child, news, progress) = each(
      (class.eve, "Eve earned a star!", "1 of 5 panes filled"),
      (class.noah, "Noah filled a pane!", "2 of 5 panes filled"),
    )

    tab = class.teacher.open_tab("/children/{child}")
    tab.click("Confirm Psalm 23:1")
    expect tab.is_visible(news)
    tab.click("Who's next?")
    expect tab.is_visible(news)
    tab.click("Show Spring large")
    stays_nameless(tab, progress)
  })
}

test "the news of a star doesn't follow the Back button, even if it comes late" {
  play(() => {
    class = Sunday()
    _ = class.teacher.send(sharing(class.eve, 1))
    tab = class.teacher.open_tab("/windows/1")
    for link in ["Back", "Class", "Eve"] { tab.click(link) }
    tab.set_network(each(:ok, :late_reply(3s)))
    tab.click("Confirm Psalm 23:1")
    for _ in 0..3 { tab.back() }
    expect becomes_true(5s, () => tab.count(css(".large-window")) == 1)
    stays_nameless(tab, "1 of 5 panes filled")
  })
}

test "the news of a share stays on the Today screen" {
  play(() => {
    class = Sunday()
    plan = Plan { name: "Spring", share: 4 }
    _ = class.teacher.send(Server.terms.update(1, Edit.of(plan, Plan {
      ..plan,
      last_day: march(21),
    })))

    tab = class.teacher.open_tab("/")
    tab.click("Set share to 3 for Eve")
    expect tab.is_visible("Eve's share is now 3 panes.")
    tab.click("Show Spring large")
    stays_nameless(tab, "1 of 7 panes filled")
  })
}
