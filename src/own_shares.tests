// A child's own share, and how the window, the records and the lines go by it.
import tasks
import test_tabs { BrowserTab, css }
import server/scenarios { becomes_true, kill, start }
import ./children
import ./helpers { Class, confirming, listed_verse, reporting, sharing, standing }
import ./main { play }
import ./roll
import ./shares { Tally }
import ./terms { Plan }

with scenarios

test "the window, the stars and both lines go by a child's own share" {
  play(() => {
    class = Class.with_noah_ahead()
    class.set_share(class.eve, 2)
    expect class.window() == "4 of 6"
    rewards = [class.psalm, class.luke].map(it => class.teacher.send(confirming(class.eve, it)))
    expect rewards == [:pane, :star] and class.line() == ["Noah"]
    acts = listed_verse(class.teacher, "Acts 1:8")
    class.ann.send(reporting(class.eve, acts))
    expect class.teacher.send(Server.roll.turns()).for_stars.map(it => it.name) == ["Eve"]
    expect class.teacher.send(confirming(class.noah, acts)) is :pane and class.window() == "6 of 6"
  })
}

test "a share is from the panes that the child has filled up to the term's" {
  play(() => {
    class = Class.with_noah_ahead()
    for share in [0, 2] {
      expect class.teacher.send(sharing(class.noah, share)) fails e
        and e.message
          == "This child has already filled 3 panes, so their share can't be less than 3."
    }

    ruth = class.teacher.send(Server.children.add("Ruth"))
    for (child, share) in [(class.noah, 5), (ruth, 0), (ruth, -1), (ruth, 53)] {
      expect class.teacher.send(sharing(child, share)) fails e
        and e.message == "A share is from 1 up to the term's, which is 4."
    }

    class.teacher.send(Server.children.delete(ruth))
    expect class.window() == "4 of 8"
    class.set_share(class.noah, 3)
    expect class.window() == "4 of 7" and class.line() == ["Eve"]
    class.take_back(class.noah, class.psalm)
    expect class.window() == "3 of 7" and class.line() == ["Eve", "Noah"]
  })
}

test "raising or clearing a share turns the child's first stars into panes" {
  play(() => {
    class = Class.with_noah_ahead()
    noahs = Tally { panes: 3, stars: 0, to_fill: 1 }
    class.set_share(class.eve, 1)
    class.confirm(class.eve, [class.psalm, class.luke])
    expect class.tally(class.eve) == Tally { panes: 1, stars: 2, to_fill: 0 }
    expect class.rewards(class.eve) == [:pane, :star, :star]
    expect class.window() == "4 of 5" and class.tally(class.noah) == noahs

    class.set_share(class.eve, 2, was: 1)
    expect class.tally(class.eve) == Tally { panes: 2, stars: 1, to_fill: 0 }
    expect class.rewards(class.eve) == [:pane, :pane, :star]
    expect class.window() == "5 of 6" and class.tally(class.noah) == noahs

    class.set_share(class.eve, none, was: 2)
    expect class.tally(class.eve) == Tally { panes: 3, stars: 0, to_fill: 1 }
    expect class.rewards(class.eve) == [:pane, :pane, :pane]
    expect class.window() == "6 of 8" and class.tally(class.noah) == noahs
  })
}

test "a child has the smaller of their own share and the term's, and theirs is remembered" {
  play(() => {
    class = Class.with_noah_ahead()
    class.set_share(class.eve, 3)
    class.confirm(class.eve, [class.psalm, class.luke, listed_verse(class.teacher, "Acts 1:8")])
    expect class.window() == "6 of 7"

    class.change_plan(plan => { plan.share = 2 })
    expect class.tally(class.eve) == Tally { panes: 2, stars: 2, to_fill: 0 }
    expect class.tally(class.noah) == Tally { panes: 2, stars: 1, to_fill: 0 }
    expect class.window() == "4 of 4"

    class.change_plan(plan => { plan.share = 5 })
    expect class.tally(class.eve) == Tally { panes: 3, stars: 1, to_fill: 0 }
    expect class.tally(class.noah) == Tally { panes: 3, stars: 0, to_fill: 2 }
    expect class.window() == "6 of 8"
  })
}

test "a share lasts through leaving and coming back, and stays with its term" with test_tabs {
  play(() => {
    class = Class.with_noah_ahead()
    class.set_share(class.eve, 1)
    class.confirm(class.eve, [class.psalm])
    class.teacher.send(Server.children.set_in_class(class.eve, false))
    expect standing(class.ann.open_tab("/")) == "1 pane filled, and 1 star"
    expect class.window() == "4 of 5"
    for share in [none, some(2)] {
      expect class.teacher.send(sharing(class.eve, share, was: 1)) fails e
        and e.message == "That child has left the class."
    }

    class.teacher.send(Server.children.set_in_class(class.eve, true))
    expect standing(class.ann.open_tab("/")) == "1 of 1 pane filled, and 1 star"
    class.teacher.send(Server.terms.finish(1))
    expect class.teacher.send(sharing(class.eve, 2, was: 1)) fails e
      and e.message.contains("finished")

    class.teacher.send(Server.terms.start(Plan { name: "Summer", share: 4 }))
    expect class.teacher.send(sharing(class.noah, 3)) fails e and e.message.contains("finished")
    kill()
    start([])
    expect class.tally(class.eve, term: 2) == Tally { panes: 0, stars: 0, to_fill: 4 }
    expect class.window(term: 2) == "0 of 8" and class.window(term: 1) == "4 of 5"
  })
}

test "a share that's set as a verse is confirmed never puts that verse's pane out" {
  play(() => {
    class = Class.with_noah_ahead()
    share_first = each(0, 1)
    replies = tasks.map_index(2, i => {
      if i == share_first {
        class.teacher.post_call(sharing(class.eve, 1))
      } else {
        class.helper.post_call(confirming(class.eve, class.psalm))
      }
    })

    (shared, confirmed) = (replies[share_first], replies[1 - share_first])
    if shared.status() == 200 {
      expect confirmed.contains("star") and class.window() == "4 of 5"
    } else {
      expect shared.contains("already filled 2 panes")
      expect confirmed.contains("pane") and class.window() == "5 of 8"
    }
  })
}

test "of two teachers who set one child's share at once, the second is told of the first" {
  play(() => {
    class = Class.with_noah_ahead()
    teachers = [copy class.teacher, copy class.helper]
    replies = tasks.map_index(2, i => teachers[i].post_call(sharing(class.eve, i + 2)))
    first = replies.find_where(reply => reply.status() == 200) else panic("neither was saved")
    expect replies[1 - first].contains("changed_elsewhere")
    expect class.window() == "4 of {4 + first + 2}"
  })
}

test "a child is added with a share of their own, or not at all if it's refused" with test_tabs {
  play(() => {
    class = Class.with_noah_ahead()
    tab = class.teacher.open_tab("/class")
    tab.type("Child's name", "Ruth")
    for share in ["5", "0"] {
      tab.type("Own share (optional)", share)
      tab.click("Add child")
      expect tab.is_visible("A share is from 1 up to the term's, which is 4.")
      expect class.teacher.send(Server.roll.everyone()).size == 2 and class.window() == "4 of 8"
    }

    tab.type("Own share (optional)", "2")
    tab.click("Add child")
    expect class.window() == "4 of 10"

    // The next child doesn't get the last one's share.
    tab.type("Child's name", "Zoe")
    tab.click("Add child")
    expect class.window() == "4 of 14"
  })
}

test "the class table shows who has a share of their own" with test_tabs {
  play(() => {
    class = Class.with_noah_ahead()
    _ = class.teacher.send(Server.children.add("Ruth", 4))
    class.set_share(class.eve, 2)
    class.teacher.send(Server.children.set_in_class(class.eve, false))
    tab = class.teacher.open_tab("/class")
    expect tab.texts(css("tbody a, tbody .badge"))
      == ["Eve", "Left", "Own share: 2", "Noah", "Ruth", "Own share: 4"]
  })
}

fn save_share(tab: BrowserTab, typed: Str) {
  tab.click("Change share")
  tab.type("Own share", typed)
  tab.click("Save")
}

fn share_card(tab: BrowserTab) -> List<Text> { tab.texts(css(".share > p")) }

test "a teacher sets, changes and clears a share on the child's record" with test_tabs {
  play(() => {
    class = Class.with_noah_ahead()
    tab = class.teacher.open_tab("/children/{class.eve}")
    expect share_card(tab) == ["Eve follows the term's share of 4 panes."]
    save_share(tab, "2")
    expect share_card(tab) == ["Eve has their own share of 2 panes."] and class.window() == "4 of 6"
    tab.click("Confirm Psalm 23:1")
    expect tab.is_visible("Eve filled a pane!")
    tab.click("Confirm Luke 1:37")
    expect tab.is_visible("Eve earned a star!")
    expect standing(tab) == "2 of 2 panes filled, and 1 star"

    save_share(tab, "3")
    expect standing(tab) == "3 of 3 panes filled"
    class.change_plan(plan => { plan.share = 2 })
    tab.reload()
    expect share_card(tab)
      == ["Eve has their own share of 3 panes, but the term's 2 panes is the limit for now."]

    save_share(tab, "")
    expect share_card(tab) == ["Eve follows the term's share of 2 panes."]
  })
}

test "a form that was opened before a confirmation can't put its pane out" with test_tabs {
  play(() => {
    class = Class.with_noah_ahead()
    tab = class.teacher.open_tab("/children/{class.eve}")
    tab.click("Change share")
    tab.type("Own share", "1")
    class.confirm(class.eve, [class.psalm])
    if each(false, true) {
      expect becomes_true(15s, () => standing(tab) == "2 of 4 panes filled")
    }

    tab.click("Save")
    expect tab.is_visible(
      "This child has already filled 2 panes, so their share can't be less than 2."
    )
    expect class.tally(class.eve) == Tally { panes: 2, stars: 0, to_fill: 2 }
  })
}

test "what isn't a whole number neither sets a share nor clears it" with test_tabs {
  play(() => {
    class = Class.with_noah_ahead()
    class.set_share(class.eve, 3)
    tab = class.teacher.open_tab("/children/{class.eve}")
    save_share(tab, each("two", "2.5"))
    expect tab.is_visible("Save") and class.window() == "4 of 7"
  })
}

test "no share can be changed from the record of a child who has left, or of a finished term"
    with test_tabs {
  play(() => {
    class = Class.with_noah_ahead()
    class.set_share(class.eve, 2)
    class.teacher.send(Server.children.set_in_class(class.eve, false))
    tab = class.teacher.open_tab("/children/{class.eve}")
    expect share_card(tab) == [
      "Eve has their own share of 2 panes.",
      "It can't be changed while they're marked as left.",
    ]
    expect not tab.is_visible("Change share")

    class.start_summer(share: 4)
    tab.reload()
    expect share_card(tab).is_empty()
    tab.click("Bring back to the class")
    expect share_card(tab) == ["Eve follows the term's share of 4 panes."]
    tab.click("Spring")
    expect share_card(tab).is_empty()
  })
}

test "a family reads a child's own share just as they would the term's" with test_tabs {
  play(() => {
    class = Class.with_noah_ahead()
    class.set_share(class.eve, 2)
    (home, record) = (class.ann.open_tab("/"), class.ann.open_tab("/children/{class.eve}"))
    expect standing(home) == "1 of 2 panes filled"
    expect home.is_visible("1 pane is being kept for Eve.")

    with_own_share = record.screen()
    class.set_share(class.eve, none, was: 2)
    class.change_plan(plan => { plan.share = 2 })
    record.reload()
    expect record.screen() == with_own_share
  })
}
