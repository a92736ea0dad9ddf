import random
import tasks
import test_tabs { css }
import server/scenarios
import ./children
import ./helpers { Class, add_verse, confirming, editing, march, teacher_with_term }
import ./main { play }
import ./terms

with scenarios

test "each new verse is offered the next Sunday, and the list goes by date" with test_tabs {
  play(() => {
    tab = teacher_with_term(share: 3).open_tab("/term")
    for (name, sunday) in [("John 3:16", "2027-03-07"), ("Psalm 23:1", "2027-03-14")] {
      expect tab.value("Sunday") == sunday
      tab.type("Reference", name)
      tab.type("Words", "Some words")
      tab.click("Add verse")
    }

    expect tab.has_text(css(".alert"), "List 1 more verse")
    tab.type("Reference", "Genesis 1:1")
    tab.type("Words", "In the beginning")
    tab.type("Sunday", "2027-02-28")
    tab.click("Add verse")
    expect tab.texts(css(".verse h3")) == ["Genesis 1:1", "John 3:16", "Psalm 23:1"]
    expect tab.texts(css(".verse time")) == ["Feb 28", "Mar 7", "Mar 14"]
    expect tab.count(css(".alert")) == 0
  })
}

test "verses for one Sunday stay in the order that they were added" {
  play(() => {
    teacher = teacher_with_term()
    added = ["John 11:35", "Psalm 23:1", "Luke 1:37"].map(name => add_verse(teacher, name))
    expect teacher.send(Server.verses.list()) == added
  })
}

test "a verse's words may have 2,000 characters, and no more" with test_tabs {
  play(() => {
    class = Class()
    tab = class.teacher.open_tab("/term")
    tab.type("Reference", "Acts 1:8")
    tab.type("Words", "a".repeat(2_001))
    tab.click("Add verse")
    expect tab.is_visible("Enter the words, in up to 2,000 characters.")
    expect class.teacher.send(Server.verses.list()) == [class.john, class.psalm, class.luke]

    tab.type("Words", "a".repeat(2_000))
    tab.click("Add verse")
    expect class.teacher.send(Server.verses.list())[3].details.words == "a".repeat(2_000)
  })
}

test "a teacher corrects a verse, and removes another" with test_tabs {
  play(() => {
    teacher = teacher_with_term()
    _ = (add_verse(teacher, "John 3:61"), add_verse(teacher, "Psalm 23:1"))
    tab = teacher.open_tab("/term")
    tab.click("Edit John 3:61")
    tab.type(css("dialog input:not([type=date])"), "John 3:16")
    tab.click("Save")
    tab.click("Remove Psalm 23:1")
    tab.click("Remove it")
    expect tab.texts(css(".verse h3")) == ["John 3:16"]
  })
}

test "a verse can't be listed twice in a term, however it's written" with test_tabs {
  play(() => {
    teacher = teacher_with_term()
    (_, psalm) = (add_verse(teacher, "John 3:16"), add_verse(teacher, "Psalm 23:1"))
    tab = teacher.open_tab("/term")
    tab.type("Reference", "john 3.16")
    tab.type("Words", "For God so loved the world")
    tab.click("Add verse")
    expect tab.is_visible("John 3:16 is already on this term's list.")

    change = Edit.of(psalm.details, Details { ..psalm.details, reference: "John 3:16" })
    expect teacher.send(Server.verses.update(1, psalm.id, change)) fails e
      and e.message.contains("already on")
  })
}

fn retyping(verse: Verse, name: Reference) -> calls.ExportCall<Details> {
  editing(verse, Details { ..verse.details, reference: name })
}

fn already_said(name: Str) -> Text {
  "A child has already said {name}, so its reference can't change. Add a new verse, or change this one's Sunday."
}

test "a confirmed verse can't be rewritten as another, and so can't be listed again" {
  play(() => {
    class = Class()
    class.confirm(class.eve, [class.john])

    // The second is how a teacher would begin to swap two weeks.
    other = Details { reference: each("Acts 1:8", "Luke 1:37"), words: "New", sunday: march(28) }
    expect class.teacher.send(editing(class.john, other)) fails e
      and e.message == already_said("John 11:35")
    expect class.teacher.send(Server.verses.list()) == [class.john, class.psalm, class.luke]
    expect class.teacher.send(Server.verses.add(1, class.john.details)) fails e
      and e.message == "John 11:35 is already on this term's list."
    expect class.panes(class.eve) == ["John 11:35"] and class.window() == "1 of 4"
  })
}

test "a confirmed verse can be respelled, reworded and moved, and the others are still free" {
  play(() => {
    class = Class()
    class.confirm(class.eve, [class.john])
    corrected = Details { reference: "JOHN 11.35", words: "New words", sunday: march(28) }
    _ = class.teacher.send(editing(class.john, corrected))
    expect class.teacher.send(Server.verses.list()).map(it => it.details)
      == [class.psalm.details, class.luke.details, corrected]
    expect class.panes(class.eve) == ["JOHN 11.35"]

    _ = class.teacher.send(retyping(class.luke, "Luke 1:38"))
    expect class.teacher.send(Server.verses.list())[1].details.reference == "Luke 1:38"
  })
}

test "a reference is fixed until its last confirmation is taken back, even a leaver's" {
  play(() => {
    class = Class()
    for child in [class.eve, class.noah] { class.confirm(child, [class.john]) }
    class.teacher.send(Server.children.set_in_class(class.noah, false))
    class.take_back(class.eve, class.john)
    expect class.teacher.send(retyping(class.john, "John 11:36")) fails e
      and e.message == already_said("John 11:35")

    class.teacher.send(Server.children.set_in_class(class.noah, true))
    class.take_back(class.noah, class.john)
    _ = class.teacher.send(retyping(class.john, "John 11:36"))
    expect class.teacher.send(Server.verses.list())[0].details.reference == "John 11:36"
    expect class.window() == "0 of 4"
  })
}

test "a form that was opened before the confirmation is refused too" with test_tabs {
  play(() => {
    class = Class()
    tab = class.helper.open_tab("/term")
    tab.click("Edit Luke 1:37")
    class.confirm(class.noah, [class.luke])
    tab.type(css("dialog input:not([type=date])"), "Acts 1:8")
    tab.click("Save")
    expect tab.has_text(css("dialog form"), already_said("Luke 1:37"))
    expect class.panes(class.noah) == ["Luke 1:37"]
  })
}

test "when one teacher confirms a verse as another rewrites it, just one of them succeeds" {
  play(() => {
    (class, confirmer) = (Class(), each(0, 1))
    replies = tasks.map_index(2, i => {
      if i == confirmer {
        class.teacher.post_call(confirming(class.noah, class.luke))
      } else {
        class.helper.post_call(retyping(class.luke, "Acts 1:8"))
      }
    })

    expect replies.count(reply => reply.status() == 200) == 1
    is_confirmed = replies[confirmer].status() == 200
    expect class.panes(class.noah) == if is_confirmed { ["Luke 1:37"] } else { [] }
  })
}

test "a finished term's verses stay as they are, and may be set again in the next" {
  play(() => {
    teacher = teacher_with_term()
    john = add_verse(teacher, "John 3:16")
    teacher.send(Server.terms.finish(1))
    teacher.send(Server.terms.start(terms.Plan { name: "Summer" }))
    expect teacher.send(Server.verses.add(1, john.details)) fails e
      and e.message.contains("finished")
    expect teacher.send(Server.verses.remove(Seen.of(john))) fails e
      and e.message.contains("finished")
    expect add_verse(teacher, "John 3:16").term == 2
  })
}

test "a reference that's pasted from a Bible site is the same verse as one that was typed" {
  play(() => {
    teacher = teacher_with_term()
    typed = add_verse(teacher, "John 3:16-17")
    pasted = each(
      "John\u{a0}3:16-17",
      "\u{202d}John\u{202c} 3:16-17",
      "John 3:16\u{2011}17",
      "(John 3:16-17)",
    )
    expect teacher.send(Server.verses.add(1, Details {
      ..typed.details,
      reference: pasted,
    })) fails e and e.message == "John 3:16-17 is already on this term's list."
  })
}

// Each list has ways to write one thing, which a reader wouldn't tell apart.
const lookalikes: List<List<Text>> = [
  [" ", "  ", "\t", "\u{a0}", "\u{2009}", "\u{202f}", "\u{3000}"],
  ["-", "\u{2010}", "\u{2011}", "\u{2012}", "\u{2013}", "\u{2014}", "\u{2212}"],
  ["'", "\u{2018}", "\u{2019}", "\u{2bc}"],
  ["ë", "e\u{308}", "Ë"],
  ["2", "\u{ff12}"],
  [":", "\u{ff1a}"],
]

const unseen: List<Text> = [
  "",
  "\u{ad}",
  "\u{200b}",
  "\u{200e}",
  "\u{202d}",
  "\u{2060}",
  "\u{feff}",
]

fn respelled(text: Str, edit rng: random.Rng) -> Text {
  var written = ""
  for c in text.chars {
    plain: Text = "{c}"
    ways = lookalikes.first_where(it => it[0] == plain)
    written.add(if ways is some(found) { found[rng.below(found.size)] } else { plain })
    written.add(unseen[rng.below(unseen.size)])
  }

  written
}

test "a verse or a child is listed once, however it's spelled, and a different one is let in" (
  seed: u16,
) {
  set_time_limit(5m)
  var rng = random.new(Int(seed))
  play(() => {
    teacher = teacher_with_term()
    for name in ["Joël 2:12-13", "Joël 2:12,13", "Joël 21:2-13", "2 John 1:6", "John 1:6"] {
      details = Details {
        ..add_verse(teacher, respelled(name, edit rng)).details,
        reference: respelled(name, edit rng),
      }

      expect teacher.send(Server.verses.add(1, details)) fails e
        and e.message.contains("already on")
    }

    for name in ["Zoë O'Neil-Ray", "Zoe O'Neil-Ray", "Zoë O'Neil"] {
      _ = teacher.send(Server.children.add(respelled(name, edit rng)))
      again = respelled(name, edit rng)
      expect teacher.send(Server.children.add(again)) fails e
        and e.message.contains("already listed")
    }
  })
}
