import test_tabs { css, role }
import server/scenarios
import ./account { joined, signed_in }
import ./helpers { Class, march, replanning, teacher_with_term }
import ./main { play }
import ./windows

with scenarios

test "a teacher starts a term, once they've chosen a share that makes sense" with test_tabs {
  play(() => {
    tab = signed_in("admin").open_tab("/term")
    tab.type("Name of the term", "Spring")
    tab.type("Panes for each child", "0")
    tab.click("Start the term")
    expect tab.is_visible("Choose from 1 to 52 panes.")
    tab.type("Panes for each child", "3")
    tab.click("Start the term")
    expect tab.texts(css("h1")) == ["Spring"]
      and tab.is_visible("Each child may fill 3 panes, unless they have a share of their own.")
  })
}

test "a second term can't start while one is open, and a parent can't start any" {
  play(() => {
    starting = Server.terms.start(Plan { name: "Summer" })
    expect joined("ann").send(starting) fails e and e.kind is :forbidden
    expect teacher_with_term().send(starting) fails e and e.message.contains("already under way")
  })
}

test "a teacher changes the share, finishes the term, and reopens it" with test_tabs {
  play(() => {
    tab = teacher_with_term().open_tab("/term")
    tab.click("Edit term")
    tab.type("Panes for each child", "1")
    tab.click("Save")
    expect tab.is_visible("Each child may fill 1 pane, unless they have a share of their own.")

    tab.click("Finish term")
    tab.click("Finish it")
    expect tab.is_visible("Start the next term") and not tab.is_visible("Edit term")
    tab.click("Reopen Spring")
    expect tab.is_visible("Edit term")
  })
}

test "a finished term can't be edited, or reopened once the next has started" {
  play(() => {
    teacher = teacher_with_term()
    teacher.send(Server.terms.finish(1))
    change = replanning(Plan { name: "Spring", share: 9 }, was: Plan { name: "Spring", share: 2 })
    expect teacher.send(change) fails e and e.message.contains("finished")

    teacher.send(Server.terms.start(Plan { name: "Summer" }))
    expect teacher.send(Server.terms.reopen(1)) fails e and e.message.contains("A newer term")

    // This comes from a screen that still shows the first term.
    expect teacher.send(Server.terms.finish(1)) fails e and e.message.contains("finished")
    expect teacher.send(Server.terms.latest())
      == Term { number: 2, plan: Plan { name: "Summer" }, is_finished: false }
  })
}

test "a term's name, share, picture and last day are saved as they were chosen, and as they're edited" {
  play(() => {
    teacher = signed_in("admin")
    first = Plan { name: "Spring", share: 1, picture: :tree, last_day: march(28) }
    second = Plan { name: "Advent", share: 52, picture: :star, last_day: march(2) }
    teacher.send(Server.terms.start(first))
    expect teacher.send(Server.terms.latest())?.plan == first
    _ = teacher.send(replanning(second, was: first))
    expect teacher.send(Server.terms.latest())?.plan == second
  })
}

test "a teacher sets, changes and clears the last day, which may be any date" with test_tabs {
  play(() => {
    teacher = signed_in("admin")
    tab = teacher.open_tab("/term")
    tab.type("Name of the term", "Spring")
    tab.type("Last day (optional)", "2027-03-28")
    tab.click("Start the term")
    expect tab.is_visible("The last day is Sunday, March 28, 2027.")

    for typed in ["2027-02-03", "1000-01-01", "9999-12-31", ""] {
      tab.click("Edit term")
      tab.type("Last day (optional)", typed)
      tab.click("Save")
      term = teacher.send(Server.terms.latest()) else panic("the term has started")
      expect term.plan.last_day == time.Date.parse(typed) and not term.is_finished
      expect tab.screen().contains("The last day is") == (typed != "")
    }

    // The server takes an earlier year too, but a date field takes one to be half typed.
    tab.click("Edit term")
    tab.type("Last day (optional)", "0001-01-01")
    tab.click("Save")
    expect tab.is_visible("Enter the year in full.")
    plan = Plan { name: "Spring" }
    ancient = Plan { ..plan, last_day: time.Date.of(1, 1, 1) }
    expect teacher.send(replanning(ancient, was: plan)) == ancient
  })
}

test "a finished term keeps its last day, and the next doesn't inherit it" with test_tabs {
  play(() => {
    teacher = teacher_with_term(last_day: march(28))
    tab = teacher.open_tab("/term")
    tab.click("Finish term")
    tab.click("Finish it")
    expect tab.value("Last day (optional)") == ""
    tab.type("Name of the term", "Summer")
    tab.click("Start the term")
    expect teacher.send(Server.windows.all()).map(it => it.term.plan.last_day)
      == [none, some(march(28))]
  })
}

test "choosing another picture keeps the last day and the panes" with test_tabs {
  play(() => {
    class = Class(last_day: march(28))
    class.confirm(class.eve, [class.john])
    tab = class.teacher.open_tab("/term")
    tab.click("Edit term")
    tab.click(role(:radio, "The tree by the water"))
    tab.click("Save")
    expect tab.is_visible("The last day is Sunday, March 28, 2027.")
    expect class.bo.open_tab("/windows/1").name_of(css(".stained-glass"))
      == "The tree by the water. 1 of 4 panes filled"
  })
}
