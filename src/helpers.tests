// Start here to write a test. Most are scenes like this one:
//
//   play(() => {
//     class = Class()
//     class.confirm(class.eve, [class.john])
//     expect standing(class.ann.open_tab("/")) == "1 of 2 panes filled"
//   })
//
// A helper that two files need belongs here. Only the starter's stay where Stet's guide has them:
// `play` in main.tests, and those for accounts in account.tests and people.tests.
import calls { Edit, Seen }
import test_tabs { BrowserTab, css }
import time
import server/scenarios { TestClient, wait }
import ../share/term_plan { Share }
import ./account { joined, signed_in }
import ./children
import ./hearing { Reward }
import ./just_said { Said }
import ./parents
import ./people { invited }
import ./practice
import ./records
import ./roll
import ./shares { Tally }
import ./state { Reference, Words }
import ./terms { Plan }
import ./verses { Details, Verse }
import ./windows

// A class in its first term, Spring. Ann is Eve's parent, and Bo is Noah's. The `teacher` is the
// admin. The `helper` is Cy, a second teacher, who hears the children.
pub data Class {
  teacher: TestClient,
  helper: TestClient,
  ann: TestClient,
  bo: TestClient,
  eve: Text,
  noah: Text,
  john: Verse,
  psalm: Verse,
  luke: Verse,
}

pub fn Class.new(share: Share = 2, last_day: time.Date? = none) -> Class {
  teacher = teacher_with_term(share: share, last_day: last_day)
  (helper, _) = invited("cy", :teacher)
  ((ann, eve), (bo, noah)) = (add_family(teacher, "ann", "Eve"), add_family(teacher, "bo", "Noah"))
  john = add_verse(teacher, "John 11:35", day: 7, words: "Jesus wept.")
  psalm =
    add_verse(teacher, "Psalm 23:1", day: 14, words: "The Lord is my shepherd; I shall not want.")
  luke =
    add_verse(teacher, "Luke 1:37", day: 21, words: "For with God nothing shall be impossible.")
  Class { teacher, helper, ann, bo, eve, noah, john, psalm, luke }
}

// It's Sunday, March 14. The share is four panes, and Eve said John 11:35 a week ago.
pub fn Class.on_second_sunday() -> Class {
  wait_until(7)
  class = Class(share: 4)
  class.confirm(class.eve, [class.john])
  wait_until(14)
  class
}

// The share is four panes, and the last day is Sunday, March 28. Eve has said one verse, and after
// that Noah three. Acts 1:8, Mark 9:23 and Ruth 1:16 are listed too.
pub fn Class.with_noah_ahead() -> Class {
  class = Class(share: 4, last_day: march(28))
  for name in ["Acts 1:8", "Mark 9:23", "Ruth 1:16"] { _ = add_verse(class.teacher, name, day: 28) }
  class.confirm(class.eve, [class.john])
  class.confirm(class.noah, [class.john, class.psalm, class.luke])
  expect class.window() == "4 of 8"
  class
}

pub fn Class.confirm(self, child_id: Str, said: [Verse]) {
  for verse in said { _ = @helper.send(confirming(child_id, verse)) }
}

pub fn Class.take_back(self, child_id: Str, verse: Verse) {
  @helper.send(Server.hearing.take_back(child_id, Seen.of(verse)))
}

pub fn Class.set_share(self, child_id: Str, share: Int?, was: Int? = none) {
  expect @helper.send(sharing(child_id, share, was: was)) == share
}

// Edits the open term, as in `class.change_plan(plan => { plan.share = 3 })`.
pub fn Class.change_plan(self, change: fn(edit Plan)) {
  term = @helper.send(Server.terms.latest()) else panic("no term has started")
  var plan = copy term.plan
  change(edit plan)
  expect @helper.send(replanning(plan, was: term.plan, term: term.number)) == plan
}

// Finishes Spring first.
pub fn Class.start_summer(self, share: Share = 5) {
  @teacher.send(Server.terms.finish(1))
  @teacher.send(Server.terms.start(Plan { name: "Summer", share }))
}

// How much of a term's window is lit, as Bo is sent it. Without a `term`, it's the latest.
pub fn Class.window(self, term: Int? = none) -> Text {
  sent = @bo.send(Server.windows.all())
  glass = sent.reversed()[(term else sent.size) - 1].glass
  "{glass.lit} of {glass.lit + glass.unlit}"
}

pub fn Class.tally(self, child_id: Str, term: Int = 1) -> Tally {
  @teacher.send(Server.records.of_child(child_id, term)).tally
}

pub fn Class.rewards(self, child_id: Str) -> List<Reward> {
  entries = @teacher.send(Server.records.of_child(child_id)).entries
  entries.filter_map(it => if it.status is :confirmed(_, reward) { some(reward) } else { none })
}

pub fn Class.line(self) -> List<Text> {
  @teacher.send(Server.roll.turns()).for_panes.map(it => it.name)
}

// The references of the verses that fill the child's panes.
pub fn Class.panes(self, child_id: Str) -> List<Text> {
  entries = @teacher.send(Server.records.of_child(child_id)).entries
  entries
    .filter(it => it.status is :confirmed(_, :pane))
    .map(it => Text(it.verse.details.reference))
}

// Starts term 1, and returns its teacher.
pub fn teacher_with_term(share: Share = 2, last_day: time.Date? = none) -> TestClient {
  teacher = signed_in("admin")
  teacher.send(Server.terms.start(Plan { name: "Spring", share, last_day }))
  teacher
}

// Adds a child, and has their parent join. Returns the parent, and the child's id.
pub fn add_family(teacher: TestClient, parent: Str, child: state.ChildName) -> (TestClient, Text) {
  (client, child_id) = (joined(parent), teacher.send(Server.children.add(child)))
  teacher.send(Server.parents.invite(child_id, parent, "{parent}@example.com"))
  (client, child_id)
}

// Lists a verse in the latest term, for a Sunday in March 2027.
pub fn add_verse(
  teacher: TestClient,
  name: Reference,
  day: Int = 7,
  words: Words = "Rejoice.",
) -> Verse {
  term = teacher.send(Server.terms.latest()) else panic("no term has started")
  teacher.send(Server.verses.add(term.number, Details {
    reference: name,
    words,
    sunday: march(day),
  }))

  listed_verse(teacher, name)
}

pub fn listed_verse(teacher: TestClient, name: Str) -> Verse {
  listed = teacher.send(Server.verses.list())
  copy (listed.first_where(verse => verse.details.reference == name) else panic("not listed"))
}

// Scenes start on Monday, March 1, 2027.
pub fn march(day: Int) -> time.Date { time.Date.of(2027, 3, day) else panic("not a day in March") }

// Waits until this many hours into a day in March, in UTC.
pub fn wait_until(day: Int, hour: Int = 9) {
  wait(march(day).start_of_day() + 1h * hour - Clock.now())
}

// These make a call without sending it, so that a test can choose who does, and see the answer.
pub fn confirming(child_id: Str, verse: Verse) -> calls.ExportCall<Reward> {
  Server.hearing.confirm(child_id, Seen.of(verse))
}

pub fn reporting(child_id: Str, verse: Verse) -> calls.ExportCall<()> {
  Server.practice.report(child_id, Seen.of(verse))
}

pub fn sharing(
  child_id: Str,
  share: Int?,
  was: Int? = none,
  term: Int = 1,
) -> calls.ExportCall<Int?> {
  Server.children.set_share(term, child_id, Edit.of(was, share))
}

pub fn replanning(plan: Plan, was: Plan, term: Int = 1) -> calls.ExportCall<Plan> {
  Server.terms.update(term, Edit.of(was, plan))
}

pub fn editing(verse: Verse, details: Details) -> calls.ExportCall<Details> {
  Server.verses.update(verse.term, verse.id, Edit.of(verse.details, details))
}

// Asks about a day in March, in UTC.
pub fn said_on(day: Int, term: Int = 1) -> calls.ExportCall<Said?> {
  Server.just_said.between(term, march(day).start_of_day(), march(day + 1).start_of_day())
}

// What a record says of the child's panes and stars.
pub fn standing(tab: BrowserTab) -> Text { tab.texts(css(".standing strong")).join("|") }

// Each verse's reference, and then its badges.
pub fn verse_lines(tab: BrowserTab) -> List<Text> { tab.texts(css(".verse h3, .verse .badge")) }
