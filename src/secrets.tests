// Each of these plays a scene twice, changing only a secret. It then has the outsiders call every
// export, and fails if anything that they're sent is different.
import calls { Edit, Seen }
import time
import server/scenarios { TestClient, anonymous }
import server/two_worlds
import ./account { joined }
import ./children
import ./hearing
import ./helpers {
  Class, add_verse, confirming, replanning, reporting, said_on, sharing, wait_until,
}
import ./main { play }
import ./parents
import ./practice
import ./terms { Plan }
import ./verses { Verse }

with scenarios

fn pry_into_eve(class: Class, outsider: TestClient) {
  pry_into(class.eve, [class.john, class.luke], outsider)
}

// These calls need a whole verse, which the test can't make up by itself.
fn pry_into(child_id: Str, listed: [Verse], outsider: TestClient) {
  for verse in listed {
    expect outsider.send(reporting(child_id, verse)) fails e and e.kind is :not_found
    expect outsider.send(Server.practice.withdraw(child_id, Seen.of(verse))) fails e
      and e.kind is :not_found
    expect outsider.send(Server.verses.remove(Seen.of(verse))) fails e and e.kind is :forbidden
  }

  // Nor can it make up an edit of the term.
  change = replanning(Plan { name: "Spring", share: 3 }, was: Plan { name: "Spring", share: 2 })
  expect outsider.send(change) fails e and e.kind is :forbidden

  // It might not try the two ends of today together.
  expect outsider.send(said_on(time.date(Clock.now()).day)) fails e and e.kind is :forbidden
}

test "another family can't tell a child's name, practice, tries or stars" {
  set_time_limit(5m)
  two_worlds.run(play, worlds => {
    class = Class()
    class.confirm(class.eve, [class.john, class.psalm])
    _ = worlds.secretly(owner: class.ann, outsiders: [class.bo], () => {
      _ = class.teacher.send(Server.children.rename(class.eve, Edit.of("Eve", "Evelyn")))
      class.teacher.send(Server.hearing.not_yet(class.eve, Seen.of(class.luke), "Nearly!"))
      class.ann.send(reporting(class.eve, class.luke))
      class.teacher.post_call(confirming(class.eve, class.luke))
    })

    pry_into_eve(class, class.bo)
  })
}

test "another family can't tell who filled a pane, or with which verse" {
  set_time_limit(5m)
  two_worlds.run(play, worlds => {
    class = Class()
    ruth = class.teacher.send(Server.children.add("Ruth"))
    _ = worlds.secretly_either(
      owner: class.ann,
      outsiders: [class.bo],
      () => class.teacher.post_call(confirming(class.eve, class.john)),
      () => class.teacher.post_call(confirming(ruth, class.luke)),
    )

    pry_into_eve(class, class.bo)
  })
}

test "another family can't tell whose share differs" {
  set_time_limit(5m)
  two_worlds.run(play, worlds => {
    class = Class.with_noah_ahead()
    ruth = class.teacher.send(Server.children.add("Ruth"))
    for parent in [class.ann, class.bo] {
      expect parent.send(sharing(class.eve, 2)) fails e and e.kind is :forbidden
    }

    _ = worlds.secretly_either(
      owner: class.teacher,
      outsiders: [class.bo],
      () => class.teacher.post_call(sharing(class.eve, 2)),
      () => class.teacher.post_call(sharing(ruth, 2)),
    )

    expect class.window() == "4 of 10"
    pry_into(class.eve, [class.john, class.psalm], class.bo)
  })
}

test "a family can't tell how many verses were said today, or which was the last" {
  set_time_limit(5m)
  two_worlds.run(play, worlds => {
    class = Class.on_second_sunday()
    class.confirm(class.noah, [class.luke])
    wait_until(21)
    class.confirm(class.eve, [class.psalm])

    // Noah's pane is then from today, and not from last week.
    _ = worlds.secretly(owner: class.teacher, outsiders: [class.ann], () => {
      class.take_back(class.noah, class.luke)
      class.helper.post_call(confirming(class.noah, class.luke))
    })

    pry_into(class.noah, [class.john, class.luke], class.ann)
  })
}

test "a newcomer or a visitor can't tell anything about the class" {
  set_time_limit(5m)
  two_worlds.run(play, worlds => {
    (class, mal) = (Class(), joined("mal"))
    _ = worlds.secretly(owner: class.ann, outsiders: [mal, anonymous()], () => {
      _ = add_verse(class.teacher, "Acts 1:8")
      _ = class.teacher.send(Server.children.add("Ruth"))
      class.teacher.post_call(confirming(class.eve, class.john))
    })

    pry_into_eve(class, mal)
  })
}

test "only a teacher can tell what a parent's email address is" {
  set_time_limit(5m)
  two_worlds.run(play, worlds => {
    class = Class()
    _ = worlds.secretly_either(
      owner: class.teacher,
      outsiders: [class.bo, anonymous()],
      () => class.teacher.post_call(Server.parents.invite(class.eve, "Al", "al@example.com")),
      () => class.teacher.post_call(Server.parents.invite(class.eve, "Al", "alf@example.com")),
    )

    pry_into_eve(class, class.bo)
  })
}
