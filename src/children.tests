import test_tabs { css }
import server/scenarios
import ./account { signed_in }
import ./main { play }
import ./terms { teacher_with_term }
import ./roll

with scenarios

test "a teacher adds children, but not the same one twice" with test_tabs {
  play(() => {
    tab = teacher_with_term().open_tab("/class")
    for name in ["Noah", "Eve", " noah"] {
      tab.type("Child's name", name)
      tab.click("Add child")
    }

    expect tab.texts(css("tbody a")) == ["Eve", "Noah"]
    expect tab.has_text(css("form"), "Noah is already listed.")
  })
}

test "a child can be renamed, but not to another's name" {
  play(() => {
    teacher = teacher_with_term()
    (eve, _) = (teacher.send(Server.children.add("Eve")), teacher.send(Server.children.add("Noah")))
    expect teacher.send(Server.children.rename(eve, Edit.of("Eve", "Noah"))) fails e
      and e.message.contains("already listed")
    _ = teacher.send(Server.children.rename(eve, Edit.of("Eve", "EVE")))
    expect teacher.send(Server.roll.everyone()).map(pupil => pupil.name) == ["EVE", "Noah"]
  })
}

test "children are added to an open term, and go on to the next" {
  play(() => {
    expect signed_in("admin").send(Server.children.add("Eve")) fails e
      and e.message == "Start a term before you add children."

    teacher = teacher_with_term()
    _ = teacher.send(Server.children.add("Eve"))
    teacher.send(Server.terms.finish(1))
    teacher.send(Server.terms.start(terms.Plan { name: "Summer" }))
    expect teacher.send(Server.roll.everyone()).map(pupil => pupil.is_in_class) == [true]
  })
}
