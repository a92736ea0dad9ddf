import test_tabs { css }
import server/scenarios { TestClient }
import ./account { joined, signed_in }
import ./main { play }

with scenarios

// Starts term 1, and returns its teacher.
pub fn teacher_with_term(share: Share = 2) -> TestClient {
  teacher = signed_in("admin")
  teacher.send(Server.terms.start(Plan { name: "Spring", share }))
  teacher
}

test "a teacher starts a term, once they've chosen a share that makes sense" with test_tabs {
  play(() => {
    tab = signed_in("admin").open_tab("/term")
    tab.type("Name of the term", "Spring")
    tab.type("Panes for each child", "0")
    tab.click("Start the term")
    expect tab.is_visible("Choose from 1 to 52 panes.")
    tab.type("Panes for each child", "3")
    tab.click("Start the term")
    expect tab.texts(css("h1")) == ["Spring"] and tab.is_visible("Each child may fill 3 panes.")
  })
}

test "a second term can't start while one is open, and a parent can't start any" {
  play(() => {
    starting = Server.terms.start(Plan { name: "Summer" })
    expect joined("ann").send(starting) fails e and e.kind is :forbidden
    expect teacher_with_term().send(starting) fails e and e.message.contains("already under way")
  })
}
