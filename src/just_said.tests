// The verse that was just said, and the count of those said today. It's Sunday, March 14.
import tasks
import server/scenarios { anonymous, move_clock }
import ./account { joined }
import ./children
import ./helpers { Class, add_verse, confirming, said_on }
import ./main { play }
import ./records
import ./verses { Verse }

with scenarios

fn said(verse: Verse, count: Size) -> Said {
  Said { reference: verse.details.reference, words: verse.details.words, count }
}

test "a confirmation belongs to the day that starts at its moment, and not to the one that ends" {
  play(() => {
    class = Class.on_second_sunday()
    expect class.teacher.send(said_on(7)) == said(class.john, 1)
    expect class.teacher.send(said_on(14)) is none

    entries = class.ann.send(Server.records.mine())[0].entries
    :confirmed(at, _) = entries[0].status else panic("Eve has said the first verse")
    expect class.teacher.send(Server.just_said.between(1, at, at + 1ms)) == said(class.john, 1)
    expect class.teacher.send(Server.just_said.between(1, at - 24h, at)) is none
    expect class.teacher.send(Server.just_said.between(1, at + 1ms, at - 1ms)) is none
  })
}

test "the last verse is the one that was confirmed last, whatever the clock does" {
  play(() => {
    class = Class.on_second_sunday()
    class.confirm(class.noah, [class.luke])
    move_clock(each(0s, -20s, -10m))
    class.confirm(class.eve, [class.psalm])
    expect class.teacher.send(said_on(14)) == said(class.psalm, 2)
  })
}

test "a verse that earns a star is neither shown nor counted, whatever the clock does" {
  play(() => {
    class = Class.on_second_sunday()
    ruth = class.teacher.send(Server.children.add("Ruth", 1))
    class.confirm(ruth, [class.luke])
    move_clock(each(0s, -10m))
    expect class.helper.send(confirming(ruth, class.psalm)) is :star
    expect class.teacher.send(said_on(14)) == said(class.luke, 1)
  })
}

test "a new term doesn't count what was said in the last, earlier that day" {
  play(() => {
    class = Class.on_second_sunday()
    class.confirm(class.eve, [class.psalm])
    class.start_summer()
    for term in 0..=3 { expect class.teacher.send(said_on(14, term: term)) is none }
    acts = add_verse(class.teacher, "Acts 1:8")
    class.confirm(class.noah, [acts])
    expect class.teacher.send(said_on(14, term: 2)) == said(acts, 1)
  })
}

test "when teachers confirm and take back at the same time, just what stands is counted" {
  play(() => {
    class = Class.on_second_sunday()
    class.confirm(class.noah, [class.luke])
    _ = tasks.map_index(3, i => match i {
      0 => class.confirm(class.eve, [class.psalm])
      1 => class.take_back(class.noah, class.luke)
      else => { _ = class.teacher.send(confirming(class.noah, class.psalm)) }
    })

    expect class.teacher.send(said_on(14)) == said(class.psalm, 2)
  })
}

test "a parent, a newcomer and a visitor are refused the verse and the count" {
  play(() => {
    class = Class.on_second_sunday()
    class.confirm(class.eve, [class.psalm])
    expect class.ann.send(said_on(14)) fails e and e.kind is :forbidden
    expect joined("mal").send(said_on(14)) fails e and e.kind is :forbidden
    expect anonymous().send(said_on(14)) fails e and e.kind is :signed_out
  })
}
