import calls { Seen }
import test_tabs { css, open_tab }
import server/scenarios { TestClient, anonymous, becomes_true, checkpoint }
import ./account { mailed_code, signed_in }
import ./hearing
import ./helpers { Class, reporting }
import ./main { play }
import ./parents
import ./people
import ./practice
import ./records
import ./reset
import ./roles { Role }

// Returns someone whom the admin has invited, and their account's id.
pub fn invited(name: Str, role: Role = :parent) -> (TestClient, Text) {
  (admin, since) = (signed_in("admin"), checkpoint())
  admin.send(Server.people.invite(name, "{name}@example.com", role))
  anonymous().send(Server.reset.set_password(mailed_code(name, since), "a-password"))
  (signed_in(name), id_of(admin, name))
}

pub fn id_of(staff: TestClient, name: Str) -> Text {
  everyone = staff.send(Server.people.list())
  copy (everyone.first_where(it => it.email == "{name}@example.com") else panic("not listed")).id
}

test "an admin invites a teacher, demotes them, and disables them" with scenarios, test_tabs {
  play(() => {
    (office, since) = (signed_in("admin").open_tab("/account"), checkpoint())
    office.click("People")
    office.type("Their name", "ann")
    office.type("Their email", "ann@example.com")
    office.type("Their role", "teacher")
    office.click("Invite")
    anonymous().send(Server.reset.set_password(mailed_code("ann", since), "a-password"))

    ann = signed_in("ann")
    expect ann.send(Server.people.list()).size == 2
    office.click("Change ann@example.com")
    office.click("Make parent")
    expect ann.send(Server.people.list()) fails e and e.kind is :forbidden
    office.click("Change ann@example.com")
    office.click("Disable")
    expect ann.send(Server.people.list()) fails e and e.kind is :signed_out
  })
}

test "a teacher can't give a role, or change their equals or an admin" with scenarios {
  play(() => {
    ((ann, _), _) = (invited("ann", :teacher), invited("bo", :teacher))
    inviting = Server.people.invite("cy", "cy@example.com", :teacher)
    expect ann.send(inviting) fails e and e.kind is :forbidden
    for person in ann.send(Server.people.list()) {
      expect ann.send(Server.people.set_disabled(person.id, true)) fails e and e.kind is :forbidden
    }
  })
}

test "an admin can disable another, even the first, but not themselves" with scenarios {
  play(() => {
    ((ann, ann_id), first) = (invited("ann", :admin), signed_in("admin"))
    ann.send(Server.people.set_disabled(id_of(ann, "admin"), true))
    expect first.send(Server.people.list()) fails e and e.kind is :signed_out
    expect ann.send(Server.people.set_disabled(ann_id, true)) fails e and e.kind is :forbidden
  })
}

test "a teacher who isn't an admin sees the window and the line, and hears a child"
    with scenarios, test_tabs {
  play(() => {
    class = Class()
    tab = class.helper.open_tab("/")
    expect tab.is_visible("0 of 4 panes filled") and tab.texts(css(".turn h3")) == ["Eve", "Noah"]
    tab.click(css(".turn", showing: "Noah"))
    tab.click("Confirm John 11:35")
    expect class.window() == "1 of 4"
  })
}

test "disabling, enabling, promoting and demoting a parent change nothing of the class"
    with scenarios, test_tabs {
  play(() => {
    class = Class()
    (admin, ann_id) = (copy class.teacher, id_of(class.teacher, "ann"))
    class.confirm(class.eve, [class.john])
    admin.send(Server.hearing.not_yet(class.eve, Seen.of(class.psalm), "Nearly!"))
    class.ann.send(reporting(class.eve, class.psalm))
    for (change, badges) in [
      (Server.people.set_disabled(ann_id, true), "Disabled"),
      (Server.people.set_disabled(ann_id, false), ""),
      (Server.people.set_role(ann_id, :teacher), ""),
      (Server.people.set_role(ann_id, :parent), ""),
    ] {
      admin.send(change)
      expect admin.send(Server.parents.of_child(class.eve)).map(it => it.id) == [ann_id]
      expect admin.open_tab("/children/{class.eve}").texts(css(".parents .badge")).join("")
        == badges
      expect class.panes(class.eve) == ["John 11:35"]
      expect admin.send(Server.records.of_child(class.eve)).entries[1].status is :practiced(_)
      expect class.window() == "1 of 4"
    }

    ann = signed_in("ann")
    expect ann.send(Server.records.of_child(class.noah)) fails e and e.kind is :not_found

    // The try was kept too, behind the report.
    ann.send(Server.practice.withdraw(class.eve, Seen.of(class.psalm)))
    expect ann.send(Server.records.of_child(class.eve)).entries[1].status
      is :keep_practicing(_, "Nearly!")
  })
}

test "a record that's open is hidden once its reader is disabled" with scenarios, test_tabs {
  play(() => {
    class = Class()
    tab = class.ann.open_tab("/children/{class.eve}")
    expect tab.title() == "Eve" and tab.screen().contains("Eve")
    class.teacher.send(Server.people.set_disabled(id_of(class.teacher, "ann"), true))
    expect becomes_true(30s, () => tab.is_visible("Your session has ended."))
    expect tab.title() == "Sign in again"
    expect not tab.is_visible("Eve") and not tab.screen().contains("Eve")
  })
}
