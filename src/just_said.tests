// The verse that was just said, and the count of those said today. It's Sunday, March 14.
import calls { Seen }
import tasks
import server/scenarios { TestClient, anonymous, move_clock }
import ./account { joined }
import ./children
import ./hearing
import ./helpers { add_family, add_verse, confirming, said_on, teacher_with_term, wait_until }
import ./main { play }
import ./people { invited }
import ./records
import ./terms { Plan }
import ./verses { Verse }

with scenarios

// A class whose share is four panes. Ann is Eve's parent, and Eve said John 11:35 a week ago. The
// `helper` is a second teacher, who hears the children.
pub data Sunday {
  teacher: TestClient,
  helper: TestClient,
  ann: TestClient,
  eve: Text,
  noah: Text,
  john: Verse,
  psalm: Verse,
  luke: Verse,
}

pub fn Sunday.new() -> Sunday {
  wait_until(7)
  (teacher, helper) = (teacher_with_term(share: 4), invited("cy", :teacher).0)
  ((ann, eve), noah) =
    (add_family(teacher, "ann", "Eve"), teacher.send(Server.children.add("Noah")))
  john = add_verse(teacher, "John 11:35", words: "Jesus wept.")
  psalm = add_verse(teacher, "Psalm 23:1", words: "The Lord is my shepherd; I shall not want.")
  luke = add_verse(teacher, "Luke 1:37", words: "For with God nothing shall be impossible.")
  _ = teacher.send(confirming(eve, john))
  wait_until(14)
  Sunday { teacher, helper, ann, eve, noah, john, psalm, luke }
}

pub fn Sunday.hear(self, child_id: Str, verse: Verse) {
  _ = @helper.send(confirming(child_id, verse))
}

pub fn Sunday.take_back(self, child_id: Str, verse: Verse) {
  @helper.send(Server.hearing.take_back(child_id, Seen.of(verse)))
}

fn said(verse: Verse, count: Size) -> Said {
  Said { reference: verse.details.reference, words: verse.details.words, count }
}

test "a confirmation belongs to the day that starts at its moment, and not to the one that ends" {
  play(() => {
    class = Sunday()
    expect class.teacher.send(said_on(7)) == said(class.john, 1)
    expect class.teacher.send(said_on(14)) is none

    entries = class.ann.send(Server.records.mine())[0].entries
    :confirmed(at, _) = entries[0].status else panic("Eve has said the first verse")
    expect class.teacher.send(Server.just_said.between(1, at, at + 1ms)) == said(class.john, 1)
    expect class.teacher.send(Server.just_said.between(1, at - 24h, at)) is none
    expect class.teacher.send(Server.just_said.between(1, at + 1ms, at - 1ms)) is none
  })
}

test "the last verse is the one that was confirmed last, whatever the clock does" {
  play(() => {
    class = Sunday()
    class.hear(class.noah, class.luke)
    move_clock(each(0s, -20s, -10m))
    class.hear(class.eve, class.psalm)
    expect class.teacher.send(said_on(14)) == said(class.psalm, 2)
  })
}

test "a verse that earns a star is neither shown nor counted, whatever the clock does" {
  play(() => {
    class = Sunday()
    ruth = class.teacher.send(Server.children.add("Ruth", 1))
    class.hear(ruth, class.luke)
    move_clock(each(0s, -10m))
    expect class.helper.send(confirming(ruth, class.psalm)) is :star
    expect class.teacher.send(said_on(14)) == said(class.luke, 1)
  })
}

test "a new term doesn't count what was said in the last, earlier that day" {
  play(() => {
    class = Sunday()
    class.hear(class.eve, class.psalm)
    class.teacher.send(Server.terms.finish(1))
    class.teacher.send(Server.terms.start(Plan { name: "Summer" }))
    for term in 0..=3 { expect class.teacher.send(said_on(14, term: term)) is none }
    acts = add_verse(class.teacher, "Acts 1:8")
    class.hear(class.noah, acts)
    expect class.teacher.send(said_on(14, term: 2)) == said(acts, 1)
  })
}

test "when teachers confirm and take back at the same time, just what stands is counted" {
  play(() => {
    class = Sunday()
    class.hear(class.noah, class.luke)
    _ = tasks.map_index(3, i => match i {
      0 => class.hear(class.eve, class.psalm)
      1 => class.take_back(class.noah, class.luke)
      else => { _ = class.teacher.send(confirming(class.noah, class.psalm)) }
    })

    expect class.teacher.send(said_on(14)) == said(class.psalm, 2)
  })
}

test "a parent, a newcomer and a visitor are refused the verse and the count" {
  play(() => {
    class = Sunday()
    class.hear(class.eve, class.psalm)
    expect class.ann.send(said_on(14)) fails e and e.kind is :forbidden
    expect joined("mal").send(said_on(14)) fails e and e.kind is :forbidden
    expect anonymous().send(said_on(14)) fails e and e.kind is :signed_out
  })
}
