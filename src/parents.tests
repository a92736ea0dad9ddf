import test_tabs { BrowserTab, css }
import server/scenarios { TestClient, anonymous, checkpoint, wait }
import ./account { joined, mailed_code, signed_in }
import ./children
import ./helpers { Class, add_family, teacher_with_term }
import ./main { play }
import ./people
import ./records
import ./reset
import ./roles { Role }
import ./roll

with scenarios

fn children_of(parent: TestClient) -> List<Text> {
  parent.send(Server.records.mine()).map(record => record.name)
}

test "an invited parent has their child as soon as they've chosen a password" with test_tabs {
  play(() => {
    teacher = teacher_with_term()
    (eve, since) = (teacher.send(Server.children.add("Eve")), checkpoint())
    tab = teacher.open_tab("/children/{eve}")
    tab.click("Add a parent")
    tab.type("Their name", "Ann")
    tab.type("Their email", "ann@example.com")
    tab.click("Invite")
    expect tab.has_text(css(".parents"), "ann@example.com") and tab.is_visible("Invited")

    anonymous().send(Server.reset.set_password(mailed_code("ann", since), "a-password"))
    expect children_of(signed_in("ann")) == ["Eve"]
  })
}

test "a teacher links someone who has joined, and can unlink them" with test_tabs {
  play(() => {
    (teacher, ann) = (teacher_with_term(), joined("ann"))
    eve = teacher.send(Server.children.add("Eve"))
    tab = teacher.open_tab("/class")
    expect tab.has_text(css(".alert"), "ann (ann@example.com)") and children_of(ann).is_empty()

    tab.click("Eve")
    tab.click("Add a parent")
    tab.type("Someone who has an account", "ann (ann@example.com)")
    tab.click("Link")
    expect children_of(ann) == ["Eve"] and teacher.send(Server.parents.newcomers()).is_empty()

    tab.click("Unlink ann")
    tab.click("Unlink")
    expect ann.send(Server.records.of_child(eve)) fails e and e.kind is :not_found
  })
}

test "another family's child looks just like a child who doesn't exist" with test_tabs {
  play(() => {
    teacher = teacher_with_term()
    ((ann, _), (_, noah)) = (add_family(teacher, "ann", "Eve"), add_family(teacher, "bo", "Noah"))
    expect children_of(ann) == ["Eve"]
    for id in [noah, "nobody"] {
      expect ann.open_tab("/children/{id}").texts(css("h1"))
        == ["We can't find that child's record."]
    }
  })
}

test "a parent can't link themselves to a child" {
  play(() => {
    (teacher, mal) = (teacher_with_term(), joined("mal"))
    (eve, mal_id) =
      (teacher.send(Server.children.add("Eve")), teacher.send(Server.parents.newcomers())[0].id)
    expect mal.send(Server.parents.link(eve, mal_id)) fails e and e.kind is :forbidden
    expect mal.send(Server.parents.invite(eve, "Mal", "mal@example.com")) fails e
      and e.kind is :forbidden
  })
}

test "an invitation to the wrong address is withdrawn along with its link" {
  play(() => {
    teacher = teacher_with_term()
    eve = teacher.send(Server.children.add("Eve"))
    teacher.send(Server.parents.invite(eve, "Ann", "ann@example.com"))
    teacher.send(Server.people.withdraw(teacher.send(Server.parents.of_child(eve))[0].id))
    expect teacher.send(Server.roll.everyone())[0].parents.is_empty()
    expect children_of(joined("ann")).is_empty()
  })
}

test "those waiting to be linked leave out teachers, parents and disabled accounts" {
  play(() => {
    teacher = teacher_with_term()
    _ = (add_family(teacher, "ann", "Eve"), people.invited("cy", :teacher), joined("di"))
    teacher.send(Server.people.set_disabled(people.invited("mal").1, true))
    expect teacher.send(Server.parents.newcomers()).map(parent => parent.name) == ["di"]
  })
}

test "a teacher can add a parent who has been invited to teach, and hasn't yet accepted" {
  play(() => {
    (admin, (teacher, _)) = (teacher_with_term(), people.invited("cy", :teacher))
    eve = teacher.send(Server.children.add("Eve"))
    admin.send(Server.people.invite("Di", "di@example.com", :teacher))
    teacher.send(Server.parents.invite(eve, "Di", "di@example.com"))
    expect teacher.send(Server.parents.of_child(eve)).map(parent => parent.name) == ["Di"]
  })
}

// Returns the id of Di's account.
fn invite_di(admin: TestClient, role: Role, has_accepted: Bool) -> Text {
  if has_accepted { return people.invited("di", role).1 }
  admin.send(Server.people.invite("di", "di@example.com", role))
  people.id_of(admin, "di")
}

test "adding a parent by address links just that account, whatever it is, and leaves its role" {
  set_time_limit(2m)
  play(() => {
    admin = teacher_with_term()
    (teacher, _) = people.invited("cy", each(Role.teacher, Role.admin))
    (role, has_accepted) = (each(Role.parent, Role.teacher, Role.admin), each(false, true))
    _ = invite_di(admin, role, has_accepted)

    (eve, accounts) = (teacher.send(Server.children.add("Eve")), admin.send(Server.people.list()))
    teacher.send(Server.parents.invite(eve, "di", each("di@example.com", "Di@Example.com")))
    expect teacher.send(Server.parents.of_child(eve)).map(it => it.email) == ["di@example.com"]
    expect admin.send(Server.people.list()) == accounts
  })
}

const is_disabled = "That account is disabled. It has to be enabled on the People screen first."

test "a disabled account isn't added as a parent until it's enabled" with test_tabs {
  play(() => {
    (class, (_, di_id)) = (Class(), people.invited("di"))
    tab = class.teacher.open_tab("/children/{class.noah}")
    tab.click("Add a parent")
    tab.type("Someone who has an account", "di (di@example.com)")
    class.teacher.send(Server.people.set_disabled(di_id, true))
    since = checkpoint()

    // The screen may or may not have caught up.
    wait(each(0s, 30s))
    tab.click("Link")
    expect tab.count(css("dialog form"), showing: is_disabled) == 1
    tab.type("Their name", "Di")
    tab.type("Their email", "di@example.com")
    tab.click("Invite")
    expect tab.count(css("dialog form"), showing: is_disabled) == 2
    wait(1m)
    expect since.outgoing_calls("MAIL").is_empty()
    expect class.teacher.send(Server.parents.of_child(class.noah)).map(it => it.name) == ["bo"]

    class.teacher.send(Server.people.set_disabled(di_id, false))
    tab.click("Invite")
    expect signed_in("di").send(Server.records.of_child(class.noah)).name == "Noah"
  })
}

test "a disabled account isn't suggested as a parent" with test_tabs {
  play(() => {
    (class, (_, di_id), _) = (Class(), people.invited("di"), people.invited("dina"))
    class.teacher.send(Server.people.set_disabled(di_id, true))
    tab = class.teacher.open_tab("/children/{class.noah}")
    tab.click("Add a parent")
    tab.type("Someone who has an account", "di")
    expect tab.texts(css("[role=option]")) == ["dina (dina@example.com)"]
  })
}

test "no disabled account is linked, renamed or mailed, whatever its role or its invitation" {
  set_time_limit(2m)
  play(() => {
    admin = teacher_with_term()
    (role, has_accepted) = (each(Role.parent, Role.teacher, Role.admin), each(false, true))
    (di, eve) = (invite_di(admin, role, has_accepted), admin.send(Server.children.add("Eve")))
    wait(1m)
    admin.send(Server.people.set_disabled(di, true))
    (accounts, since) = (admin.send(Server.people.list()), checkpoint())
    for adding in [
      Server.parents.link(eve, di),
      Server.parents.invite(eve, "Diana", "di@example.com"),
      Server.parents.invite(eve, "Diana", "Di@Example.com"),
      Server.parents.invite(eve, "Diana", " di@example.com "),
    ] {
      expect admin.send(adding) fails e and e.message == is_disabled
    }

    wait(1m)
    expect admin.send(Server.parents.of_child(eve)).is_empty()
    expect admin.send(Server.people.list()) == accounts and since.outgoing_calls("MAIL").is_empty()
  })
}

test "a parent who is disabled stays on the child's list, and is marked there" with test_tabs {
  play(() => {
    class = Class()
    class.teacher.send(Server.parents.invite(class.eve, "Al", "al@example.com"))
    class.teacher.send(Server.people.set_disabled(people.id_of(class.teacher, "ann"), true))
    expect class.teacher.send(Server.parents.invite(class.eve, "ann", "ann@example.com")) fails e
      and e.message == is_disabled

    tab = class.teacher.open_tab("/children/{class.eve}")
    expect tab.texts(css(".parents small, .parents .badge"))
      == ["ann@example.com", "Disabled", "al@example.com", "Invited"]
  })
}

// secrets.tests can't make up a code for this call.
test "a withdrawn invitation's link is refused just as a made-up one is" {
  play(() => {
    teacher = teacher_with_term()
    (eve, since) = (teacher.send(Server.children.add("Eve")), checkpoint())
    teacher.send(Server.parents.invite(eve, "Mal", "mal@example.com"))
    code = mailed_code("mal", since)
    made_up = anonymous().post_call(Server.reset.set_password(eve, "a-password"))
    teacher.send(Server.people.withdraw(teacher.send(Server.parents.of_child(eve))[0].id))
    expect anonymous().send(Server.reset.set_password(code, "a-password")) fails e
      and e.status == made_up.status()
      and made_up.contains(e.message)
  })
}

fn link_by_form(class: Class, name: Str) -> BrowserTab {
  tab = class.helper.open_tab("/children/{class.noah}")
  tab.click("Add a parent")
  tab.type("Someone who has an account", "{name} ({name.lower_ascii()}@example.com)")
  tab.click("Link")
  tab
}

test "linking an invited parent mails them a new link, which ends the old one" with test_tabs {
  play(() => {
    (class, start) = (Class.on_second_sunday(), checkpoint())
    class.teacher.send(Server.parents.invite(class.eve, "Al", "al@example.com"))
    old_code = mailed_code("al", start)
    wait(24h * each(8, 1))

    since = checkpoint()
    expect link_by_form(class, "Al").is_visible("Invited")
    wait(1m)
    expect since.outgoing_calls("MAIL").size == 1
    expect anonymous().send(Server.reset.set_password(old_code, "a-password")) fails _
    anonymous().send(Server.reset.set_password(mailed_code("al", since), "a-password"))
    al = signed_in("al")
    expect children_of(al) == ["Eve", "Noah"] and al.send(Server.account.me()).name == "Al"
  })
}

test "linking mails no invited teacher, accepted parent or disabled account" with test_tabs {
  play(() => {
    (class, start) = (Class.on_second_sunday(), checkpoint())
    class.teacher.send(Server.people.invite("Di", "di@example.com", :teacher))
    class.teacher.send(Server.people.invite("Al", "al@example.com", :parent))
    (code, _) = (mailed_code("di", start), mailed_code("al", start))
    class.teacher.send(Server.people.set_disabled(people.id_of(class.teacher, "al"), true))

    since = checkpoint()
    _ = link_by_form(class, "Di")
    _ = link_by_form(class, "ann")
    expect link_by_form(class, "Al").screen().contains(is_disabled)
    wait(1m)
    expect since.outgoing_calls("MAIL").is_empty()
    expect class.teacher.send(Server.parents.of_child(class.noah)).map(it => it.name)
      == ["ann", "bo", "Di"]

    anonymous().send(Server.reset.set_password(code, "a-password"))
    expect signed_in("di").send(Server.account.me()).is_teacher
  })
}

test "both ways of adding a parent mail just those who have yet to accept as a parent" {
  set_time_limit(2m)
  play(() => {
    (admin, (teacher, _)) = (teacher_with_term(), people.invited("cy", :teacher))
    (eve, role, has_accepted) =
      (admin.send(Server.children.add("Eve")), each(Role.all), each(false, true))
    di = invite_di(admin, role, has_accepted)

    // Disabling an account ends its link, even once it's enabled again.
    wait(each(1m, 24h * 8))
    if each(false, true) {
      for is_off in [true, false] { admin.send(Server.people.set_disabled(di, is_off)) }
    }

    (accounts, since) = (admin.send(Server.people.list()), checkpoint())
    teacher.send(
      each(Server.parents.link(eve, di), Server.parents.invite(eve, "di", "di@example.com"))
    )
    wait(1m)
    expect admin.send(Server.people.list()) == accounts
    is_owed_mail = role is :parent and not has_accepted
    expect since.outgoing_calls("MAIL").size == Int(is_owed_mail)
    if is_owed_mail {
      anonymous().send(Server.reset.set_password(mailed_code("di", since), "a-password"))
      expect children_of(signed_in("di")) == ["Eve"]
    }
  })
}

test "while mail can't be sent, only a parent who would be mailed can't be linked" {
  play(() => {
    (class, since) = (Class(), checkpoint())
    class.teacher.send(Server.parents.invite(class.eve, "Al", "al@example.com"))
    code = mailed_code("al", since)
    scenarios.start(["MAIL_FROM=nonsense"])

    class.teacher.send(Server.parents.link(class.noah, people.id_of(class.teacher, "ann")))
    expect class.teacher.send(
      Server.parents.link(class.noah, people.id_of(class.teacher, "al"))
    ) fails e and e.message == "This site can't send email yet."

    anonymous().send(Server.reset.set_password(code, "a-password"))
    expect children_of(class.ann) == ["Eve", "Noah"] and children_of(signed_in("al")) == ["Eve"]
  })
}

test "while mail can't be sent, nobody can be added by address, even if they wouldn't be mailed" {
  play(() => {
    class = Class()
    scenarios.start(["MAIL_FROM=nonsense"])
    for name in ["ann", "al"] {
      inviting = Server.parents.invite(class.noah, name, "{name}@example.com")
      expect class.teacher.send(inviting) fails e and e.message == "This site can't send email yet."
    }

    expect class.teacher.send(Server.parents.of_child(class.noah)).map(it => it.name) == ["bo"]
  })
}

test "an account that has been removed can't be linked" {
  play(() => {
    class = Class()
    di = invite_di(class.teacher, :parent, false)
    class.teacher.send(Server.people.withdraw(di))
    expect class.teacher.send(Server.parents.link(class.eve, di)) fails e
      and e.message == "That account has been removed."
  })
}

test "a link whose reply is lost, or that's sent twice, mails one link that works" with test_tabs {
  play(() => {
    class = Class.on_second_sunday()
    class.teacher.send(Server.parents.invite(class.eve, "Al", "al@example.com"))
    wait(1m)
    (tab, since) = (class.helper.open_tab("/"), checkpoint())
    tab.set_network(each(:lost_reply(1), :repeat(5s)))
    _ = link_by_form(class, "Al")
    wait(1m)
    expect since.outgoing_calls("MAIL").size == 1
    anonymous().send(Server.reset.set_password(mailed_code("al", since), "a-password"))
  })
}
