import test_tabs { BrowserTab, css }
import server/scenarios { move_clock, wait }
import ./children
import ./helpers { Class, standing, verse_lines }
import ./main { play }
import ./parents

with scenarios, test_tabs

test "a teacher confirms verses, and the first two that are said become the panes" {
  play(() => {
    class = Class()
    tab = class.teacher.open_tab("/children/{class.eve}")
    expect standing(tab) == "0 of 2 panes filled"
      and tab.is_visible("2 panes are being kept for Eve.")
    tab.click("Confirm Luke 1:37")
    expect tab.is_visible("Eve filled a pane!") and tab.count(css(".mark.filled")) == 1
    wait(1s)
    tab.click("Confirm Psalm 23:1")
    wait(1s)
    tab.click("Confirm John 11:35")
    expect tab.is_visible("Eve earned a star!")
      and standing(tab) == "2 of 2 panes filled, and 1 star"
    expect tab.count(css(".tally .mark")) == 2 and tab.count(css(".tally .star")) == 1
    expect verse_lines(tab) == [
      "John 11:35",
      "Earned a star today",
      "Psalm 23:1",
      "Filled a pane today",
      "Luke 1:37",
      "Filled a pane today",
    ]

    tab.click("Take back Luke 1:37")
    tab.click("Take it back")
    expect standing(tab) == "2 of 2 panes filled"
    expect verse_lines(tab)
      == ["John 11:35", "Filled a pane today", "Psalm 23:1", "Filled a pane today", "Luke 1:37"]
  })
}

test "a verse is confirmed once, whatever the network does" {
  play(() => {
    class = Class()
    tab = class.teacher.open_tab("/children/{class.eve}")
    tab.set_network(each(:lost_request(1), :lost_reply(1), :repeat(5s)))
    tab.click("Confirm John 11:35")
    wait(45s)
    expect class.window() == "1 of 4" and standing(tab) == "1 of 2 panes filled"
    expect not tab.screen().contains("already")
  })
}

test "a parent sees each of their own children, and has no button to confirm" {
  play(() => {
    class = Class()
    ruth = class.teacher.send(Server.children.add("Ruth"))
    class.teacher.send(Server.parents.invite(ruth, "ann", "ann@example.com"))
    class.confirm(ruth, [class.psalm])
    class.confirm(class.noah, [class.john, class.luke])
    wait(72h)

    tab = class.ann.open_tab("/")
    expect tab.texts(css("[role=tab]")) == ["Eve", "Ruth"]
      and standing(tab) == "0 of 2 panes filled"
    tab.click("Ruth")
    expect standing(tab) == "1 of 2 panes filled" and tab.is_visible("3 of 6 panes filled")
    expect verse_lines(tab) == ["John 11:35", "Luke 1:37", "Psalm 23:1", "Filled a pane on Mar 1"]
    expect not tab.screen().contains("Noah") and not tab.screen().contains("Confirm")
  })
}

test "an earlier term's record can still be read, but not changed" {
  play(() => {
    class = Class()
    class.confirm(class.eve, [class.john])
    class.start_summer(share: 3)

    tab = class.teacher.open_tab("/children/{class.eve}")
    expect standing(tab) == "0 of 3 panes filled" and verse_lines(tab).is_empty()
    tab.click("Spring")
    expect standing(tab) == "1 of 2 panes filled" and tab.count(css(".verse button")) == 0
    expect class.ann.send(Server.records.of_child(class.eve, 3)) fails e and e.kind is :not_found
  })
}

test "the record of a child who has left counts their panes, and gives no total" {
  play(() => {
    class = Class()
    class.teacher.send(Server.children.set_in_class(class.eve, false))
    expect standing(class.ann.open_tab("/")) == "No panes filled"

    class.confirm(class.noah, [class.john])
    tab = class.teacher.open_tab("/children/{class.noah}")
    expect standing(tab) == "1 of 2 panes filled"
    tab.click("Mark as left")
    tab.click("Yes, they've left")
    expect standing(tab) == "1 pane filled"
    tab.click("Bring back to the class")
    expect standing(tab) == "1 of 2 panes filled"
  })
}

table expected_standing(verses_said: Int, has_left: Bool) -> Str {
  0 | false => "0 of 2 panes filled"
  1 | false => "1 of 2 panes filled"
  2 | false => "2 of 2 panes filled"
  _ | false => "2 of 2 panes filled, and 1 star"
  0 | true  => "No panes filled"
  1 | true  => "1 pane filled"
  2 | true  => "2 panes filled"
  _ | true  => "2 panes filled, and 1 star"
}

fn expect_standing(tab: BrowserTab, words: Str) {
  expect standing(tab) == words and tab.name_of(css(".standing .tally")) == words
}

test "a record's total is the term's share, or none if the child left it, for every reader" {
  set_time_limit(2m)
  play(() => {
    (class, verses_said, has_left) = (Class(), each(0..=3), each(false, true))
    class.confirm(class.eve, [class.john, class.psalm, class.luke][..verses_said])
    class.teacher.send(Server.children.set_in_class(class.eve, not has_left))
    spring = expected_standing(verses_said, has_left)
    expect_standing(class.ann.open_tab("/"), spring)
    expect_standing(class.teacher.open_tab("/children/{class.eve}"), spring)

    // Leaving the next term, or coming back in it, doesn't change how this one reads.
    class.start_summer(share: 5)
    class.teacher.send(Server.children.set_in_class(class.eve, has_left))
    tab = class.ann.open_tab("/children/{class.eve}")
    expect_standing(tab, if has_left { "0 of 5 panes filled" } else { "No panes filled" })
    tab.click("Spring")
    expect_standing(tab, spring)
  })
}

test "a teacher whose own child is in the class has both the line and that child's verses" {
  play(() => {
    class = Class()
    class.teacher.send(Server.parents.invite(class.noah, "Admin", "admin@example.com"))
    tab = class.teacher.open_tab("/")
    expect tab.texts(css("h1")) == ["Who to hear next", "Noah's verses"]
    tab.click("We practiced this: John 11:35")
    tab.click(css(".turn", showing: "Noah"))
    tab.click("Confirm John 11:35")
    expect standing(tab) == "1 of 2 panes filled"
  })
}

test "a teacher renames a child on their record" {
  play(() => {
    class = Class()
    tab = class.teacher.open_tab("/children/{class.eve}")
    tab.click("Rename")
    tab.type("Child's name", "Evelyn")
    tab.click("Save")
    expect tab.texts(css("h1")) == ["Evelyn"]
  })
}

test "a star stays on the verse that earned it, even if the server's clock was set back" {
  play(() => {
    class = Class()
    class.confirm(class.eve, [class.john, class.psalm])
    move_clock(-5m)
    class.confirm(class.eve, [class.luke])
    entries = class.ann.send(Server.records.mine())[0].entries
    expect entries.filter(it => it.status is :confirmed(_, :star)).map(it => it.verse)
      == [class.luke]
  })
}

test "a parent goes from a full record to Today, which has no earlier terms in the first" {
  play(() => {
    class = Class()
    class.confirm(class.eve, [class.john, class.psalm])
    tab = class.ann.open_tab("/children/{class.eve}")
    tab.click("See the window")
    expect tab.address() == "/" and tab.texts(css("h1")) == ["Eve's verses"]
    expect tab.is_visible("Each extra verse earns a star, which other families don't see.")
    expect not tab.is_visible("Earlier terms")
  })
}

test "a parent looks back at a finished term, of which a new child has no record" {
  play(() => {
    class = Class()
    class.confirm(class.eve, [class.john])
    class.start_summer(share: 3)
    zoe = class.teacher.send(Server.children.add("Zoe"))

    tab = class.ann.open_tab("/")
    expect tab.is_visible("No verses are listed for this term yet.")
    tab.click("Earlier terms")
    tab.click("Spring")
    expect standing(tab) == "1 of 2 panes filled" and tab.is_visible("Spring has finished.")
    expect tab.count(css(".verse")) == 3 and tab.count(css(".verse button")) == 0
    expect class.teacher.open_tab("/children/{zoe}?term=1").texts(css("h1"))
      == ["Zoe wasn't in the class that term."]
  })
}

test "a teacher who answers Cancel takes nothing back, and the child and their parent stay" {
  play(() => {
    class = Class()
    class.confirm(class.eve, [class.john])
    tab = class.teacher.open_tab("/children/{class.eve}")
    for press in ["Take back John 11:35", "Mark as left", "Unlink ann"] {
      tab.click(press)
      tab.click("Cancel")
    }

    home = class.ann.open_tab("/")
    expect home.is_visible("1 of 4 panes filled") and standing(home) == "1 of 2 panes filled"
  })
}
