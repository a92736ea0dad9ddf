// The Sundays left, and who may not finish in them. The last day is Sunday, March 28.
import test_tabs { BrowserTab, css, open_blank_tab }
import server/scenarios { becomes_true, wait }
import ./account { sign_in_by_form }
import ./children
import ./helpers { Class, wait_until }
import ./main { play }
import ./terms { Plan }

with scenarios, test_tabs

fn sundays(tab: BrowserTab) -> List<Text> { tab.texts(css(".sundays strong")) }

fn behind(tab: BrowserTab) -> List<Text> {
  listed = tab.texts(css(".may-not-finish :is(h3, small, button)"))
  expect tab.is_visible("May not finish") == not listed.is_empty()
  listed
}

test "a child is listed once they have more panes to fill than Sundays, until their share is fitted" {
  play(() => {
    class = Class.with_noah_ahead()
    wait_until(14)
    tab = class.teacher.open_tab("/")
    expect sundays(tab) == ["3 Sundays left"] and behind(tab).is_empty()

    // The tab is left open overnight.
    wait_until(15)
    expect sundays(tab) == ["2 Sundays left"]
    expect behind(tab) == ["Eve", "3 panes to fill", "Set share to 3"]
      and class.window() == "4 of 8"

    expect class.teacher.send(Server.children.add("Ruth", 5)) fails e and e.kind is :invalid
    _ = class.teacher.send(Server.children.add("Ruth", 2))
    expect becomes_true(15s, () => tab.has_text(css(".for-panes"), "Ruth"))
    expect class.window() == "4 of 10"
    expect behind(tab) == ["Eve", "3 panes to fill", "Set share to 3"]

    tab.click("Set share to 3 for Eve")
    expect tab.is_visible("Eve's share is now 3 panes.")
    expect tab.is_visible("4 of 9 panes filled") and behind(tab).is_empty()
  })
}

test "after the last day, everyone with a pane to fill is listed, in the line's order" {
  play(() => {
    class = Class.with_noah_ahead()
    ruth = class.teacher.send(Server.children.add("Ruth"))
    wait_until(29)
    tab = class.teacher.open_tab("/")
    expect sundays(tab) == ["No Sundays left"]
    expect behind(tab) == [
      "Ruth", "4 panes to fill", "Set share to 1",
      "Eve", "3 panes to fill", "Set share to 1",
      "Noah", "1 pane to fill", "Set share to 3",
    ]

    for press in ["1 for Ruth", "1 for Eve", "3 for Noah"] { tab.click("Set share to {press}") }
    expect class.window() == "4 of 5" and behind(tab) == ["Ruth", "1 pane to fill"]
    class.confirm(ruth, [class.john])
    expect becomes_true(15s, () => tab.is_visible("We filled our window together!"))
    expect becomes_true(15s, () => behind(tab).is_empty())
  })
}

test "the Sundays are counted by the reader's own calendar" {
  play(() => {
    _ = Class.with_noah_ahead()
    (zone, hour, left) = each(
      ("America/Los_Angeles", 27, "3 Sundays left"),
      ("Pacific/Auckland", 14, "2 Sundays left"),
    )
    wait_until(14, hour: hour)
    tab = open_blank_tab()
    tab.set_time_zone(zone)
    tab.visit("/")
    sign_in_by_form(tab, "admin", "a-password")
    expect sundays(tab) == [left]
  })
}

test "only a teacher is warned, of children in the class, while the term is open and has a last day" {
  play(() => {
    class = Class.with_noah_ahead()
    wait_until(28)
    home = class.ann.open_tab("/")
    expect sundays(home).is_empty() and behind(home).is_empty()
    tab = class.teacher.open_tab("/")
    expect sundays(tab) == ["1 Sunday left"]
      and behind(tab) == ["Eve", "3 panes to fill", "Set share to 2"]

    class.teacher.send(Server.children.set_in_class(class.eve, false))
    tab.reload()
    expect behind(tab).is_empty()
    class.teacher.send(Server.children.set_in_class(class.eve, true))

    class.teacher.send(Server.terms.finish(1))
    tab.reload()
    expect sundays(tab).is_empty() and behind(tab).is_empty()
    class.teacher.send(Server.terms.start(Plan { name: "Summer", share: 4 }))
    tab.reload()
    expect tab.is_visible("0 of 8 panes filled")
      and sundays(tab).is_empty()
      and behind(tab).is_empty()
  })
}

// The teacher's screen suggests a share of 2 for Eve, and hears of no change after that.
fn stale_screen(class: Class) -> BrowserTab {
  wait_until(28)
  tab = class.teacher.open_tab("/")
  tab.set_network(:offline)
  tab
}

fn press_suggestion(tab: BrowserTab) {
  tab.click("Set share to 2 for Eve")
  tab.set_network(:ok)
  wait(20s)
}

test "a suggestion on a screen that's behind sets the number shown, unless more panes are filled" {
  play(() => {
    (class, more) = (Class.with_noah_ahead(), each(1, 2))
    tab = stale_screen(class)
    class.confirm(class.eve, [class.psalm, class.luke][..more])
    press_suggestion(tab)
    expect class.window() == if more == 1 { "5 of 6" } else { "6 of 8" }
    expect tab.screen().contains("already filled 3 panes") == (more == 2)
  })
}

test "a suggestion on a screen that's behind doesn't undo the share that another teacher has set" {
  play(() => {
    class = Class.with_noah_ahead()
    tab = stale_screen(class)
    class.set_share(class.eve, 1)
    class.confirm(class.eve, [class.psalm])
    press_suggestion(tab)
    expect class.window() == "4 of 5"
      and tab.has_text(css("#notices"), "this has changed since you saw it")
  })
}

test "a double click takes one suggestion, and not the next child's too" {
  play(() => {
    class = Class.with_noah_ahead()
    wait_until(29)
    class.teacher.open_tab("/").double_click("Set share to 1 for Eve")
    expect class.window() == "4 of 5"
  })
}
