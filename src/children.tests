import calls { Seen }
import test_tabs { css }
import server/scenarios { wait }
import ./account { signed_in }
import ./hearing
import ./helpers { Class, confirming, reporting, teacher_with_term }
import ./main { play }
import ./records
import ./roll
import ./terms
import ./windows

with scenarios

test "a teacher adds children, but not the same one twice" with test_tabs {
  play(() => {
    tab = teacher_with_term().open_tab("/class")
    for name in ["Noah", "Eve", " noah"] {
      tab.type("Child's name", name)
      tab.click("Add child")
    }

    expect tab.texts(css("tbody a")) == ["Eve", "Noah"]
    expect tab.has_text(css("form"), "Noah is already listed.")
  })
}

test "a child can be renamed, but not to another's name" {
  play(() => {
    teacher = teacher_with_term()
    (eve, _) = (teacher.send(Server.children.add("Eve")), teacher.send(Server.children.add("Noah")))
    expect teacher.send(Server.children.rename(eve, Edit.of("Eve", "Noah"))) fails e
      and e.message.contains("already listed")
    _ = teacher.send(Server.children.rename(eve, Edit.of("Eve", "EVE")))
    expect teacher.send(Server.roll.everyone()).map(pupil => pupil.name) == ["EVE", "Noah"]
  })
}

test "children are added to an open term, and go on to the next" {
  play(() => {
    expect signed_in("admin").send(Server.children.add("Eve")) fails e
      and e.message == "Start a term before you change the class."

    teacher = teacher_with_term()
    _ = teacher.send(Server.children.add("Eve"))
    teacher.send(Server.terms.finish(1))
    teacher.send(Server.terms.start(terms.Plan { name: "Summer" }))
    expect teacher.send(Server.roll.everyone()).map(pupil => pupil.is_in_class) == [true]
  })
}

test "a child who leaves keeps the panes that they filled, and can come back" with test_tabs {
  play(() => {
    class = Class()
    class.confirm(class.eve, [class.john])
    tab = class.teacher.open_tab("/children/{class.eve}")
    tab.click("Mark as left")
    tab.click("Yes, they've left")
    expect tab.is_visible("Eve has left the class.") and tab.count(css(".verse button")) == 0
    expect class.window() == "1 of 3"
    expect class.line() == ["Noah"]
    expect class.teacher.send(confirming(class.eve, class.psalm)) fails e
      and e.message == "That child has left the class."
    expect class.ann.send(reporting(class.eve, class.psalm)) fails e
      and e.message == "That child has left the class."

    tab.click("Bring back to the class")
    expect class.window() == "1 of 4"
  })
}

test "the next term keeps no panes for a child who has left, until they come back" with test_tabs {
  play(() => {
    class = Class()
    class.teacher.send(Server.children.set_in_class(class.eve, false))
    class.start_summer(share: 3)
    expect class.window() == "0 of 3"
    expect class.ann.send(Server.records.mine())[0].term.plan.name == "Spring"

    tab = class.teacher.open_tab("/class")
    expect tab.is_visible("1 child") and tab.texts(css("tbody .badge")) == ["Left"]
    tab.click("Eve")
    tab.click("Bring back to the class")
    expect class.window() == "0 of 6"
  })
}

test "a child who was entered by mistake is deleted, with their parents' access" with test_tabs {
  play(() => {
    class = Class()
    class.ann.send(reporting(class.eve, class.john))
    tab = class.teacher.open_tab("/children/{class.eve}")
    tab.click("Delete")
    tab.click("Delete Eve")
    expect tab.address() == "/class" and tab.texts(css("tbody a")) == ["Noah"]
    expect class.window() == "0 of 2"
    expect class.ann.send(Server.records.mine()).is_empty()
    expect class.ann.send(Server.windows.all()).is_empty()
  })
}

test "a child who has filled a pane, or was in a finished term, can't be deleted" {
  play(() => {
    class = Class()
    class.confirm(class.eve, [class.john])
    expect class.teacher.send(Server.children.delete(class.eve)) fails e
      and e.message.contains("already part of a window")

    class.start_summer()
    expect class.teacher.send(Server.children.delete(class.noah)) fails e
      and e.message.contains("already part of a window")
  })
}

test "deleting a child leaves the others' tips, reports and places in the line" {
  play(() => {
    class = Class()
    (ruth, _) = (
      class.teacher.send(Server.children.add("Ruth")),
      class.teacher.send(Server.children.add("Zoe")),
    )
    for child in [class.noah, ruth, class.eve] {
      class.teacher.send(Server.hearing.not_yet(child, Seen.of(class.john), "Nearly!"))
      wait(1m)
    }

    class.bo.send(reporting(class.noah, class.psalm))
    before = class.bo.send(Server.records.mine())
    expect before[0].entries[0].status is :keep_practicing(_, "Nearly!")

    class.teacher.send(Server.children.delete(ruth))
    expect class.bo.send(Server.records.mine()) == before
    expect class.line() == ["Zoe", "Noah", "Eve"]
  })
}

test "a child who has left still has their name, and only one who may be deleted offers it"
    with test_tabs {
  play(() => {
    class = Class()
    class.confirm(class.eve, [class.john])
    class.teacher.send(Server.children.set_in_class(class.eve, false))
    expect class.teacher.send(Server.children.add("Eve")) fails e
      and e.message.contains("Eve is already listed")
    expect [class.eve, class.noah].map(
      id => class.teacher.open_tab("/children/{id}").is_visible("Delete")
    ) == [false, true]
  })
}

test "a child can't be added twice by a name that only differs in how it was typed" {
  play(() => {
    teacher = teacher_with_term()
    _ = teacher.send(Server.children.add("Mary O'Neil"))
    again = each("Mary  O'Neil", "Mary\u{a0}O'Neil", "Mary O’Neil")
    expect teacher.send(Server.children.add(again)) fails e
      and e.message.contains("Mary O'Neil is already listed")
  })
}

test "a child's name may have 60 characters, and no more" with test_tabs {
  play(() => {
    class = Class()
    tab = class.teacher.open_tab("/class")
    tab.type("Child's name", "z".repeat(61))
    tab.click("Add child")
    expect tab.is_visible("Enter a name of up to 60 characters.")
    expect class.teacher.send(Server.roll.everyone()).map(it => it.name) == ["Eve", "Noah"]

    tab.type("Child's name", "z".repeat(60))
    tab.click("Add child")
    expect class.teacher.send(Server.roll.everyone())[2].name == "z".repeat(60)
  })
}
