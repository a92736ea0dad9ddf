import calls { Seen }
import test_tabs { BrowserTab, css, in_row }
import server/scenarios { wait }
import ./children
import ./hearing
import ./helpers { Class, add_verse, reporting, teacher_with_term }
import ./main { play }
import ./verses

with scenarios, test_tabs

fn line(tab: BrowserTab) -> List<Text> { tab.texts(css(".for-panes h3, .for-panes small")) }

test "the line goes by who has waited longest, and leaves out a child whose share is full" {
  play(() => {
    class = Class()
    (ruth, _) = (
      class.teacher.send(Server.children.add("Ruth")),
      class.teacher.send(Server.children.add("Zoe")),
    )
    class.confirm(class.eve, [class.john, class.psalm])
    class.confirm(ruth, [class.john])
    wait(168h)
    class.confirm(class.noah, [class.john])
    class.bo.send(reporting(class.noah, class.psalm))
    class.bo.send(reporting(class.noah, class.luke))
    wait(24h)

    tab = class.teacher.open_tab("/")
    expect line(tab) == [
      "Zoe",
      "Not heard yet this term",
      "Ruth",
      "Last heard 8 days ago",
      "Noah",
      "Last heard yesterday",
    ]
    expect tab.texts(css(".turn p")) == ["Practiced Psalm 23:1 and Luke 1:37"]
    expect not tab.screen().contains("Eve")
  })
}

test "a try counts as being heard, and a confirmation that's taken back doesn't" {
  play(() => {
    class = Class()
    class.confirm(class.eve, [class.john])
    wait(24h)
    class.confirm(class.noah, [class.john])
    wait(24h)
    class.teacher.send(Server.hearing.not_yet(class.eve, Seen.of(class.psalm), ""))
    class.teacher.send(Server.verses.remove(Seen.of(class.psalm)))
    expect line(class.teacher.open_tab("/"))
      == ["Noah", "Last heard yesterday", "Eve", "Last heard today"]

    class.take_back(class.noah, class.john)
    expect line(class.teacher.open_tab("/"))
      == ["Noah", "Not heard yet this term", "Eve", "Last heard today"]
  })
}

test "a child who has practiced an extra verse is listed apart, for a star" {
  play(() => {
    class = Class()
    class.confirm(class.eve, [class.john, class.psalm])
    class.confirm(class.noah, [class.john, class.psalm])
    class.ann.send(reporting(class.eve, class.luke))
    tab = class.teacher.open_tab("/")
    expect tab.is_visible("Every child has filled their panes.")
    expect tab.texts(css(".for-stars h3")) == ["Eve"]
    tab.click(css(".turn"))
    tab.click("Confirm Luke 1:37")
    tab.click("Who's next?")
    expect tab.count(css(".turn")) == 0
  })
}

test "the class list has each child's panes, stars, last hearing and parents" {
  play(() => {
    class = Class()
    class.confirm(class.eve, [class.john, class.psalm, class.luke])
    wait(48h)
    tab = class.teacher.open_tab("/class")
    expect tab.texts(css("tbody td:not(.marks)"))
      == ["Eve", "2 days ago", "ann", "Noah", "not yet", "bo"]
    expect tab.name_of(in_row("Eve", css(".tally"))) == "2 of 2 panes filled, and 1 star"
    expect tab.name_of(in_row("Noah", css(".tally"))) == "0 of 2 panes filled"
  })
}

test "a teacher is shown what a new term still needs" {
  play(() => {
    tab = teacher_with_term().open_tab("/")
    expect tab.texts(css(".empty a")) == ["List the verses", "Add the children"]
  })
}

test "the line starts afresh each term, and goes by that term's tries" {
  play(() => {
    class = Class()
    class.confirm(class.noah, [class.john])
    wait(24h)
    class.teacher.send(Server.hearing.not_yet(class.eve, Seen.of(class.john), ""))
    class.start_summer()
    expect line(class.teacher.open_tab("/"))
      == ["Eve", "Not heard yet this term", "Noah", "Not heard yet this term"]

    acts = add_verse(class.teacher, "Acts 1:8")
    wait(48h)
    class.teacher.send(Server.hearing.not_yet(class.eve, Seen.of(acts), ""))
    expect line(class.teacher.open_tab("/"))
      == ["Noah", "Not heard yet this term", "Eve", "Last heard today"]
  })
}

test "those who are ready for a star also go by who has waited longest" {
  play(() => {
    class = Class()
    ruth = class.teacher.send(Server.children.add("Ruth"))
    class.teacher.send(Server.parents.invite(ruth, "ann", "ann@example.com"))

    // This isn't the order in which they were added, nor its reverse.
    for (child, parent) in [(class.noah, class.bo), (class.eve, class.ann), (ruth, class.ann)] {
      class.confirm(child, [class.john, class.psalm])
      parent.send(reporting(child, class.luke))
      wait(1m)
    }

    expect class.teacher.open_tab("/").texts(css(".for-stars h3")) == ["Noah", "Eve", "Ruth"]
  })
}

test "the last term's verses don't count as the next one's" {
  play(() => {
    class = Class()
    class.start_summer()
    expect class.teacher.open_tab("/").texts(css(".empty a")) == ["List the verses"]
  })
}
