import tasks
import test_tabs { css }
import server/scenarios { becomes_true, wait }
import ./account { joined }
import ./hearing
import ./helpers { Class, add_verse, confirming, reporting, standing, verse_lines }
import ./main { play }
import ./parents
import ./people
import ./records
import ./roll
import ./terms

with scenarios

test "a report fills nothing until the teacher has heard the verse" with test_tabs {
  play(() => {
    class = Class()
    home = class.ann.open_tab("/")
    home.click("We practiced this: Psalm 23:1")
    expect verse_lines(home) == ["John 11:35", "Psalm 23:1", "Practiced today", "Luke 1:37"]
    expect standing(home) == "0 of 2 panes filled" and home.is_visible("0 of 4 panes filled")

    // The teacher has the practiced verse first, and nothing to report with.
    school = class.teacher.open_tab("/children/{class.eve}")
    expect verse_lines(school) == ["Psalm 23:1", "Practiced today", "John 11:35", "Luke 1:37"]
    expect not school.screen().contains("We practiced this")
    school.click("Confirm Psalm 23:1")
    expect becomes_true(15s, () => home.is_visible("1 of 4 panes filled"))
    expect standing(home) == "1 of 2 panes filled" and home.count(css(".said button")) == 0
  })
}

test "a parent undoes a report, and can make one after the verse's Sunday" with test_tabs {
  play(() => {
    class = Class()
    wait(240h)
    home = class.ann.open_tab("/")
    home.click("We practiced this: John 11:35")
    expect home.is_visible("Practiced today")
    home.click("Undo the report of John 11:35")
    expect verse_lines(home) == ["John 11:35", "Psalm 23:1", "Luke 1:37"]
  })
}

test "this week's verse moves on once its Sunday has passed" with test_tabs {
  play(() => {
    class = Class()
    wait(150h)  // It's now the afternoon of Sunday the 7th.
    home = class.ann.open_tab("/")
    expect home.texts(css(".this-week h3")) == ["John 11:35"]
    wait(24h)
    expect class.ann.open_tab("/").texts(css(".this-week h3")) == ["Psalm 23:1"]
  })
}

test "only a child's own parent can report for them" {
  play(() => {
    class = Class()
    call = each(
      reporting(class.eve, class.john),
      Server.practice.withdraw(class.eve, Seen.of(class.john)),
    )
    expect class.bo.send(call) fails e and e.kind is :not_found
    expect class.teacher.send(call) fails e and e.message.contains("Only a child's own parent")
    class.ann.send(call)
  })
}

test "both parents report a verse while the teacher confirms it, and it counts once" {
  set_time_limit(2m)
  play(() => {
    (class, al) = (Class(), joined("al"))
    class.teacher.send(Server.parents.invite(class.eve, "al", "al@example.com"))
    simulate(only: [], () => {
      _ = tasks.map_index(3, i => match i {
        0 => al.post_call(reporting(class.eve, class.john))
        1 => class.teacher.post_call(confirming(class.eve, class.john))
        else => class.ann.post_call(reporting(class.eve, class.john))
      })
    })

    expect al.send(Server.records.of_child(class.eve)).entries[0].status is :confirmed(_, :pane)
    expect class.window() == "1 of 4"
  })
}

test "a report is refused for a verse that's confirmed or removed, or whose term has finished" {
  play(() => {
    class = Class()
    class.confirm(class.eve, [class.john])
    expect class.ann.send(reporting(class.eve, class.john)) fails e
      and e.message == "John 11:35 has already been confirmed."

    class.ann.send(reporting(class.eve, class.luke))
    class.teacher.send(Server.verses.remove(Seen.of(class.luke)))
    expect class.ann.send(reporting(class.eve, class.luke)) fails e
      and e.message == "That verse is no longer listed."

    class.teacher.send(Server.terms.finish(1))
    expect class.ann.send(reporting(class.eve, class.psalm)) fails e
      and e.message.contains("finished")
  })
}

test "a report comes back if its confirmation was a mistake" {
  play(() => {
    class = Class()
    class.ann.send(reporting(class.eve, class.john))
    class.confirm(class.eve, [class.john])
    class.take_back(class.eve, class.john)
    expect class.ann.send(Server.records.of_child(class.eve)).entries[0].status is :practiced(_)
  })
}

test "a child who isn't ready gets a word from the teacher, and tries again" with test_tabs {
  play(() => {
    class = Class()
    class.ann.send(reporting(class.eve, class.john))
    school = class.teacher.open_tab("/children/{class.eve}")
    school.click("Not yet: John 11:35")
    school.type("A word for the family (optional)", "Nearly there!")
    school.click("Save")

    home = class.ann.open_tab("/")
    expect verse_lines(home) == ["John 11:35", "Keep practicing", "Psalm 23:1", "Luke 1:37"]
    expect home.texts(css(".tip q")) == ["Nearly there!"] and home.is_visible("0 of 4 panes filled")
    home.click("We practiced this: John 11:35")
    expect verse_lines(home) == ["John 11:35", "Practiced today", "Psalm 23:1", "Luke 1:37"]
  })
}

test "a word for the family may have 300 characters, and no more" with test_tabs {
  play(() => {
    class = Class()
    school = class.teacher.open_tab("/children/{class.noah}")
    school.click("Not yet: John 11:35")
    school.type("A word for the family (optional)", "a".repeat(301))
    school.click("Save")
    expect school.is_visible("Keep this to 300 characters.")
    expect class.bo.send(Server.records.of_child(class.noah)).entries[0].status is :not_started

    school.type("A word for the family (optional)", "a".repeat(300))
    school.click("Save")
    home = class.bo.open_tab("/")
    expect home.is_visible("Heard by the teacher today")
    expect home.texts(css(".tip q")) == ["a".repeat(300)]
  })
}

test "a late Not yet doesn't undo another teacher's confirmation" {
  play(() => {
    class = Class()
    class.confirm(class.eve, [class.john])
    expect class.teacher.send(Server.hearing.not_yet(class.eve, Seen.of(class.john), "")) fails e
      and e.message == "John 11:35 has already been confirmed."
    expect class.window() == "1 of 4"
  })
}

test "a verse's words disappear round by round, and the family reports it at the end"
    with test_tabs {
  play(() => {
    home = Class().ann.open_tab("/")
    home.click("Practice Psalm 23:1")
    rounds = [
      ("Read", "The Lord is my shepherd; I shall not want."),
      ("Easy", "The is my I shall want."),
      ("Harder", "The my shall"),
      ("By heart", ""),
    ]

    for (round, shown) in rounds {
      home.click(round)
      expect home.texts(css(".words span")).join(" ") == shown
    }

    home.click("Peek at word 5")
    expect home.texts(css(".peeking")) == ["shepherd;"]
    home.click("We practiced this")
    expect home.count(css(".words")) == 0
    expect verse_lines(home) == ["John 11:35", "Psalm 23:1", "Practiced today", "Luke 1:37"]
  })
}

test "a parent who has been unlinked or disabled can't report any more" {
  play(() => {
    class = Class()
    ann_id = copy class.teacher.send(Server.parents.of_child(class.eve))[0].id
    class.teacher.send(Server.parents.unlink(class.eve, ann_id))
    expect class.ann.send(reporting(class.eve, class.john)) fails e and e.kind is :not_found

    class.teacher.send(Server.parents.link(class.eve, ann_id))
    class.teacher.send(Server.people.set_disabled(ann_id, true))
    expect class.ann.send(reporting(class.eve, class.john)) fails e and e.kind is :signed_out
  })
}

test "a second report of a verse keeps the day of the first" with test_tabs {
  play(() => {
    class = Class()
    class.ann.send(reporting(class.eve, class.john))
    wait(48h)
    class.ann.send(reporting(class.eve, class.john))
    expect class.ann.open_tab("/").is_visible("Practiced on Mar 1")
  })
}

test "removing a verse leaves every family's reports of the others" {
  play(() => {
    class = Class()
    for verse in [class.john, class.psalm] { class.ann.send(reporting(class.eve, verse)) }
    for verse in [class.psalm, class.luke] { class.bo.send(reporting(class.noah, verse)) }
    class.teacher.send(Server.verses.remove(Seen.of(class.psalm)))
    expect class.teacher.send(Server.roll.everyone()).map(pupil => pupil.practiced.join(", "))
      == ["John 11:35", "Luke 1:37"]
  })
}

test "the game hides words one by one, whatever kind of space is between them" with test_tabs {
  play(() => {
    class = Class()
    _ = add_verse(class.teacher, "1 John 4:8", words: "God\u{a0}is\u{2009}love.")
    tab = class.ann.open_tab("/")
    tab.click("Practice 1 John 4:8")
    tab.click("By heart")
    expect tab.count(css(".gap")) == 3
  })
}
