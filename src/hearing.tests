import random
import tasks
import server/scenarios { kill, move_clock, start }
import ./account { joined }
import ./children
import ./helpers { Class, confirming, editing }
import ./main { play }
import ./people { invited }
import ./records
import ./shares { Glass }
import ./verses { Details }
import ./windows

with scenarios

test "a child fills their share and no more, and the rest of the window waits for the others" {
  play(() => {
    class = Class()
    expect class.window() == "0 of 4"
    said = [class.luke, class.john, class.psalm]
    expect said.map(verse => class.teacher.send(confirming(class.eve, verse)))
      == [:pane, :pane, :star]
    expect class.window() == "2 of 4"
    class.confirm(class.noah, [class.john, class.luke])
    expect class.window() == "4 of 4"
  })
}

test "a verse counts once when three teachers confirm it at the same time" {
  play(() => {
    class = Class()
    teachers = [copy class.teacher, copy class.helper, invited("di", :teacher).0]
    call = confirming(class.eve, class.john)
    replies = tasks.map_index(3, i => teachers[i].post_call(call))
    expect replies.count(reply => reply.status() == 200) == 1
    expect replies.count(reply => reply.contains("John 11:35 has already been confirmed.")) == 2
    expect class.window() == "1 of 4"
  })
}

test "only one of two verses that are confirmed at once gets a child's last pane" {
  play(() => {
    class = Class()
    class.confirm(class.eve, [class.john])
    said = [class.psalm, class.luke]
    rewards = tasks.map_index(2, i => class.teacher.send(confirming(class.eve, said[i])))
    expect rewards.has(:pane) and rewards.has(:star) and class.window() == "2 of 4"
  })
}

test "a confirmation is saved once, even if the server crashes or its disk fails" {
  set_time_limit(2m)
  play(() => {
    class = Class()
    same_call = class.teacher.with_header("idempotency-key", "first-verse")
    _ = simulate(() => same_call.post_call(confirming(class.eve, class.john)))
    expect same_call.send(confirming(class.eve, class.john)) is :pane
    kill()
    start([])
    expect class.window() == "1 of 4"
  })
}

test "a star takes the place of a pane that's taken back, or of one that a new share adds" {
  play(() => {
    class = Class()
    class.confirm(class.eve, [class.john, class.psalm, class.luke])
    class.change_plan(plan => { plan.share = 3 })
    expect class.window() == "3 of 6"
    class.change_plan(plan => { plan.share = 2 })

    class.take_back(class.eve, class.john)
    expect class.window() == "2 of 4"
    class.take_back(class.eve, class.luke)
    expect class.window() == "1 of 4"
  })
}

test "a parent can't confirm a verse or take one back, and a newcomer sees no window" {
  play(() => {
    class = Class()
    expect class.ann.send(confirming(class.eve, class.john)) fails e and e.kind is :forbidden
    expect class.ann.send(Server.hearing.take_back(class.eve, Seen.of(class.john))) fails e
      and e.kind is :forbidden
    expect joined("mal").send(Server.windows.all()).is_empty()
  })
}

test "a screen that's behind can't confirm a verse that was reworded or removed" {
  play(() => {
    class = Class()
    _ = class.teacher.send(editing(class.john, Details {
      ..class.john.details,
      words: "Other words",
    }))

    class.teacher.send(Server.verses.remove(Seen.of(class.luke)))
    expect class.teacher.send(confirming(class.eve, class.john)) fails e
      and e.code == "changed_elsewhere"
    expect class.teacher.send(confirming(class.eve, class.luke)) fails e
      and e.message == "That verse is no longer listed."
  })
}

test "a verse that a child has said can't be removed" {
  play(() => {
    class = Class()
    class.confirm(class.eve, [class.john])
    expect class.teacher.send(Server.verses.remove(Seen.of(class.john))) fails e
      and e.message == "A child has already said John 11:35, so it has to stay on the list."
  })
}

test "a finished window stays as it was, while the next one starts unlit" {
  play(() => {
    class = Class()
    class.confirm(class.eve, [class.john])
    class.start_summer(share: 3)
    _ = class.teacher.send(Server.children.add("Ruth"))
    expect class.teacher.send(confirming(class.eve, class.psalm)) fails e
      and e.message.contains("finished")
    expect class.teacher.send(Server.hearing.take_back(class.eve, Seen.of(class.john))) fails e
      and e.message.contains("finished")
    expect class.bo.send(Server.windows.all()).map(window => window.glass)
      == [Glass { lit: 0, unlit: 9 }, Glass { lit: 1, unlit: 3 }]
  })
}

test "a child's first verses are their panes, whatever the clock does" {
  set_time_limit(2m)
  var rng = random.new(each(1..=4))

  // After a small step back, the store's time stands still, so that changes share a millisecond.
  clock_steps = [0s, 10m, -20s, -10m]
  play(() => {
    class = Class()
    listed = [class.john, class.psalm, class.luke]
    var said = List<Verse>()
    for _ in 0..80 {
      move_clock(clock_steps[rng.below(clock_steps.size)])
      verse = listed[rng.below(listed.size)]
      if said.has(verse) {
        class.take_back(class.eve, verse)
        said.retain(it => it != verse)
      } else {
        class.confirm(class.eve, [verse])
        said.push(verse)
      }

      for entry in class.ann.send(Server.records.mine())[0].entries {
        earlier = said.find(entry.verse) else continue
        expect entry.status is :confirmed(_, reward) and (reward is :pane) == (earlier < 2)
      }
    }
  })
}
