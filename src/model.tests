// Plays any term at all on the real server and on a plain diary of what the teacher has heard, and
// compares what they say after each step.
import calls { Edit, Seen }
import server/scenarios { wait }
import ./children
import ./hearing { Class, confirming }
import ./main { play }
import ./records
import ./roll
import ./shares { Glass, Tally }
import ./terms { Plan }

type ChildNumber = Int where 0 <= it <= 1
type VerseNumber = Int where 0 <= it <= 2
type SmallShare = Int where 1 <= it <= 3

type Step =
  | confirm(ChildNumber, VerseNumber)
  | not_yet(ChildNumber, VerseNumber)
  | take_back(ChildNumber, VerseNumber)
  | set_in_class(ChildNumber, Bool)
  | set_share(SmallShare)

// `heard` has each hearing in order, with its verse if that was confirmed.
type Diary { share: SmallShare = 2, away: List<Int> = [], heard: List<(Int, Int?)> = [] }

fn Diary.allows(self, step: Step) -> Bool {
  match step {
    :confirm(child, verse) | :not_yet(child, verse) =>
      not @away.has(child) and not @heard.has((child, some(verse)))
    :take_back(child, _) => not @away.has(child)
    :set_in_class(_, _) | :set_share(_) => true
  }
}

fn Diary.write(edit self, step: Step) {
  match step {
    :confirm(child, verse) => @heard.push((child, verse))
    :not_yet(child, _) => @heard.push((child, none))
    :take_back(child, verse) => @heard.retain(it => it != (child, some(verse)))
    :set_in_class(child, true) => @away.retain(it => it != child)
    :set_in_class(child, false) => @away.push(child)
    :set_share(share) => @share = share
  }
}

// Each verse takes one of the child's empty panes, until there are none.
fn Diary.tally(self, child: Int) -> Tally {
  var tally = Tally { panes: 0, stars: 0, to_fill: @share }
  for (speaker, verse) in @heard {
    if speaker != child or verse is none { continue }
    if tally.to_fill == 0 {
      tally.stars += 1
    } else {
      tally.to_fill -= 1
      tally.panes += 1
    }
  }

  if @away.has(child) { tally.to_fill = 0 }
  tally
}

// Each child who is heard goes to the back of the line.
fn Diary.line(self) -> List<Int> {
  var line: List<Int> = [0, 1]
  for (child, _) in @heard {
    line.retain(it => it != child)
    line.push(child)
  }

  line.filter(child => @tally(child).to_fill > 0)
}

// Returns whether the server took the step.
fn is_taken(class: Class, step: Step, share: SmallShare) -> Bool {
  (ids, listed) = ([class.eve, class.noah], [class.john, class.psalm, class.luke])
  reply = match step {
    :confirm(child, verse) => class.teacher.post_call(confirming(ids[child], listed[verse]))
    :not_yet(child, verse) =>
      class.teacher.post_call(Server.hearing.not_yet(ids[child], Seen.of(listed[verse]), ""))
    :take_back(child, verse) =>
      class.teacher.post_call(Server.hearing.take_back(ids[child], Seen.of(listed[verse])))
    :set_in_class(child, is_in) =>
      class.teacher.post_call(Server.children.set_in_class(ids[child], is_in))
    :set_share(new_share) => {
      change = Edit.of(Plan { name: "Spring", share }, Plan { name: "Spring", share: new_share })
      class.teacher.post_call(Server.terms.update(1, change))
    }
  }

  expect reply.status() < 500
  reply.status() == 200
}

test "the window, the records and the line agree with a plain diary" (steps: List<Step>)
    with scenarios {
  set_time_limit(5m)
  play(() => {
    class = Class()
    var diary = Diary {}
    for step in steps {
      wait(1s)
      expect is_taken(class, step, diary.share) == diary.allows(step)
      if diary.allows(step) { diary.write(step) }

      (eve, noah) = (diary.tally(0), diary.tally(1))
      expect class.glass()
        == Glass { lit: eve.panes + noah.panes, unlit: eve.to_fill + noah.to_fill }
      expect class.ann.send(Server.records.of_child(class.eve)).tally == eve
      expect class.bo.send(Server.records.of_child(class.noah)).tally == noah
      expect class.teacher.send(Server.roll.turns()).for_panes.map(pupil => pupil.id)
        == diary.line().map(child => [class.eve, class.noah][child])
    }
  })
}
