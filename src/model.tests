// Takes any steps at all on the real server and in the plain diary of diary.tests. They have to
// agree on whether each was allowed, and on all that each adult is then shown.
import calls { Edit, Seen }
import random
import server/scenarios { TestClient, kill, start, wait }
import ./account { joined, signed_in }
import ./children
import ./diary { Adult, Child, Diary, Page, Passage, Step, TypedShare }
import ./hearing
import ./helpers { add_verse, march, replanning, teacher_with_term }
import ./just_said { Said }
import ./main { play }
import ./parents
import ./people
import ./practice
import ./records { Record, Status }
import ./roll { Pupil }
import ./terms { Plan }
import ./verses { Details, Verse }
import ./windows

with scenarios

// The lists have an item for each Adult, Child or Passage. An id or a verse stays here when it has
// gone from the server, so a step that names it is like a press on a stale screen.
type School {
  diary: Diary,
  adults: List<TestClient>,
  adult_ids: List<Text>,
  child_ids: List<Text>,
  listed: List<Verse>,
  opened: Moment,
}

// Ann has Eve, Bo has Noah, and Ruth has no parent yet. There are three verses, and a share of two.
fn School.new() -> School {
  adults: List<TestClient> = [joined("ann"), joined("bo"), teacher_with_term(share: 2)]
  accounts = adults[Int(Adult.teacher)].send(Server.people.list())
  var school = School {
    diary: Diary { pages: [Page { share: 2, class: [] }], children: [], links: [] },
    adults,
    adult_ids: ["ann", "bo", "admin"].map(name => {
      accounts.first_where(it => it.email == "{name}@example.com")?.id else panic("no account")
    }),
    child_ids: Child.all.map(_ => Text("nobody")),
    listed: Passage.all.map(unlisted),
    opened: Clock.now(),
  }

  for child in [Child.eve, :noah, :ruth] { school.take_step(:add_child(child, none)) }
  for verse in [Passage.psalm, :luke, :john] { school.take_step(:add_verse(verse)) }
  school.take_step(:set_link(:ann, :eve, true))
  school.take_step(:set_link(:bo, :noah, true))
  school
}

fn details_of(verse: Passage) -> Details {
  Details { reference: verse.name, words: "Rejoice.", sunday: march(7 + 7 * Int(verse)) }
}

fn unlisted(verse: Passage) -> Verse {
  Verse { id: "nothing", term: 1, details: details_of(verse) }
}

fn School.teacher(self) -> TestClient { @adults[Int(Adult.teacher)] }

fn School.id(self, child: Child) -> Text { @child_ids[Int(child)] }

fn School.seen(self, verse: Passage) -> Seen<Verse> { Seen.of(@listed[Int(verse)]) }

fn School.minute_of(self, moment: Moment) -> Int { (moment - @opened).ms() / 1m.ms() }

fn School.take_step(edit self, step: Step) {
  // Each step comes in the middle of the next minute, however long the last one took.
  wait(90s - Duration.from_ms((Clock.now() - @opened).ms() % 1m.ms()))
  is_taken = {
    @send(step)
    true
  } catch refusal {
    if step is :report(adult, _, _) | :withdraw(adult, _, _) and @diary.disabled.has(adult) {
      expect refusal.kind is :signed_out
    } else {
      expect refusal.kind is :invalid | :not_found | :forbidden
    }

    false
  }

  expect is_taken == @diary.allows(step)
  if is_taken { @diary.write(step, @minute_of(Clock.now())) }
}

// Fails if the server refuses the step.
fn School.send(edit self, step: Step) {
  (teacher, term, page) = (@teacher(), @diary.pages.size, @diary.page())
  match step {
    :confirm(child, verse) => {
      reward = teacher.send(Server.hearing.confirm(@id(child), @seen(verse)))
      expect (reward is :pane) == (page.tally(child).to_fill > 0)
    }
    :not_yet(child, verse) => teacher.send(
      Server.hearing.not_yet(@id(child), @seen(verse), "tip {@minute_of(Clock.now())}")
    )
    :take_back(child, verse) => teacher.send(Server.hearing.take_back(@id(child), @seen(verse)))
    :report(adult, child, verse) =>
      @adults[Int(adult)].send(Server.practice.report(@id(child), @seen(verse)))
    :withdraw(adult, child, verse) =>
      @adults[Int(adult)].send(Server.practice.withdraw(@id(child), @seen(verse)))
    :add_verse(verse) => {
      teacher.send(Server.verses.add(term, details_of(verse)))
      added = teacher.send(Server.verses.list()).filter(it => it.details == details_of(verse))
      @listed[Int(verse)] = added[0]
    }
    :rewrite_verse(from, to) => {
      was = copy @listed[Int(from)]
      change = Edit.of(was.details, details_of(to))
      details = teacher.send(Server.verses.update(was.term, was.id, change))
      @listed[Int(from)] = unlisted(from)
      @listed[Int(to)] = Verse { ..was, details }
    }
    :remove_verse(verse) => teacher.send(Server.verses.remove(@seen(verse)))
    :add_child(child, share) =>
      @child_ids[Int(child)] = teacher.send(Server.children.add(child.name, share))
    :set_own_share(child, share) => {
      change = Edit<Int?>.of(page.own_share(child), share)
      _ = teacher.send(Server.children.set_share(term, @id(child), change))
    }
    :delete_child(child) => teacher.send(Server.children.delete(@id(child)))
    :set_in_class(child, is_in) => teacher.send(Server.children.set_in_class(@id(child), is_in))
    :set_link(adult, child, true) =>
      teacher.send(Server.parents.link(@id(child), @adult_ids[Int(adult)]))
    :set_link(adult, child, false) =>
      teacher.send(Server.parents.unlink(@id(child), @adult_ids[Int(adult)]))
    :set_disabled(adult, is_disabled) => {
      teacher.send(Server.people.set_disabled(@adult_ids[Int(adult)], is_disabled))
      if @diary.disabled.has(adult) and not is_disabled {
        @adults[Int(adult)] = signed_in(adult.name)
      }
    }
    :set_teaching(adult, is_teacher) => teacher.send(
      Server.people.set_role(@adult_ids[Int(adult)], if is_teacher { :teacher } else { :parent })
    )
    :set_share(share) => {
      was = Plan { name: "Spring", share: page.share }
      _ = teacher.send(replanning(Plan { ..was, share }, was: was, term: term))
    }
    :finish_term => teacher.send(Server.terms.finish(term))
    :reopen_term => teacher.send(Server.terms.reopen(term))
    :start_term(share) => teacher.send(Server.terms.start(Plan { name: "Spring", share }))
    :crash => {
      kill()
      start([])
    }
  }
}

fn School.compare(self) {
  for adult in Adult.all { @compare_home(adult) }
  for child in @diary.children {
    @compare_parents(child)
    for index, page in @diary.pages {
      if not page.class.has(child) { continue }
      record = @teacher().send(Server.records.of_child(@id(child), index + 1))
      @compare_record(record, :teacher, child, page)
    }
  }

  pupils = @teacher().send(Server.roll.everyone())
  for i, child in @diary.children { expect pupils[i].own_share == @diary.page().own_share(child) }

  turns = @teacher().send(Server.roll.turns())
  (for_panes, for_stars) = @diary.lines()
  @compare_line(turns.for_panes, for_panes)
  @compare_line(turns.for_stars, for_stars)

  now = @minute_of(Clock.now())
  @compare_said(0, now)
  @compare_said(now - 12, now - 3)
}

// A few minutes stand in for a day.
fn School.compare_said(self, first_minute: Int, last_minute: Int) {
  (from, until) = (@opened + 1m * first_minute, @opened + 1m * (last_minute + 1))
  for index, page in @diary.pages {
    said = page.said_in(first_minute, last_minute)
    expect @teacher().send(Server.just_said.between(index + 1, from, until))
      == said.last()
        .map(verse => Said { reference: verse.name, words: "Rejoice.", count: said.size })
  }
}

fn School.compare_parents(self, child: Child) {
  linked = Adult.all.filter(adult => @diary.links.has((adult, child)))
  listed = @teacher().send(Server.parents.of_child(@id(child)))
  expect listed.map(it => (it.id, it.is_disabled)).sorted()
    == linked.map(adult => (@adult_ids[Int(adult)], @diary.disabled.has(adult))).sorted()
}

fn School.compare_home(self, adult: Adult) {
  client = @adults[Int(adult)]
  if @diary.disabled.has(adult) {
    expect client.send(Server.records.mine()) fails e and e.kind is :signed_out
    return
  }

  own = @diary.children.filter(child => @diary.links.has((adult, child)))
  is_newcomer = own.is_empty() and not @diary.teachers.has(adult)
  expect client.send(Server.windows.all()).map(window => window.glass)
    == @diary.pages.filter(_ => not is_newcomer).map(page => page.glass()).reversed()

  mine = client.send(Server.records.mine())
  expect mine.map(record => record.child_id) == own.map(child => @id(child))
  for i, child in own {
    latest = @diary.pages.last_where(page => page.class.has(child)) else panic("in no term")
    @compare_record(mine[i], adult, child, latest)
  }

  if @diary.teachers.has(adult) { return }
  asking = Server.just_said.between(@diary.pages.size, @opened, Clock.now())
  expect client.send(asking) fails e and e.kind is :forbidden
  for child in Child.all.filter(it => not own.has(it)) {
    expect client.send(Server.records.of_child(@id(child))) fails e and e.kind is :not_found
  }
}

fn School.compare_record(self, record: Record, adult: Adult, child: Child, page: Page) {
  expect record.name == child.name and record.tally == page.tally(child)
  expect record.entries.map(it => "{it.verse.details.reference}: {@in_words(it.status)}")
    == page.record(child)

  is_underway = page.is_in_class(child) and not page.is_finished
  expect record.has_left == not page.is_in_class(child)
  expect record.may_report == (is_underway and @diary.links.has((adult, child)))
  expect record.may_hear == (is_underway and @diary.teachers.has(adult))
  expect record.terms.size == @diary.pages.count(it => it.class.has(child))
}

fn School.in_words(self, status: Status) -> Text {
  match status {
    :not_started => "not started"
    :practiced(at) => "practiced at {@minute_of(at)}"
    :keep_practicing(at, tip) => "tried at {@minute_of(at)}, with {tip}"
    :confirmed(at, reward) => "{reward.name} at {@minute_of(at)}"
  }
}

fn School.compare_line(self, line: [Pupil], expected: [Child]) {
  expect line.map(pupil => pupil.id) == expected.map(child => @id(child))
  page = @diary.page()
  for i, child in expected {
    expect line[i].tally == page.tally(child)
    expect line[i].last_heard.map(at => @minute_of(at)) == page.last_heard(child)
    expect line[i].practiced == page.waiting_to_be_heard(child).map(verse => Text(verse.name))
  }
}

test "the windows, the records and the lines agree with a plain diary" (steps: List<Step>) {
  set_time_limit(5m)
  play(() => {
    var school = School()
    for step in steps {
      school.take_step(step)
      school.compare()
    }
  })
}

// Steps that are all as likely seldom get as far as a star or a second term. These are mostly
// hearings and reports, and mostly ones that are allowed. A rewrite, a link or a child's share
// matters most when it isn't.
fn likely_step(diary: Diary, edit rng: random.Rng) -> Step {
  loop {
    (adult, child) = (Adult.all[rng.below(3)], Child.all[rng.below(4)])
    (verse, share) = (Passage.all[rng.below(4)], 1 + rng.below(3))
    own_share: TypedShare? = if rng.below(3) == 0 { none } else { rng.below(5) }
    step: Step = match rng.below(130) {
      0..=19 => :confirm(child, verse)
      20..=29 => :not_yet(child, verse)
      30..=32 => :take_back(child, verse)
      33..=57 => :report(adult, child, verse)
      58..=61 => :withdraw(adult, child, verse)
      62..=73 => :add_verse(verse)
      74..=77 => :remove_verse(verse)
      78..=81 => :add_child(child, own_share)
      82..=84 => :delete_child(child)
      85..=87 => :set_in_class(child, rng.below(3) > 0)
      88..=91 => :set_link(adult, child, rng.below(4) > 0)
      92 => :set_share(share)
      93 => :finish_term
      94 => if rng.below(2) == 0 { :reopen_term } else { :crash }
      95..=99 => :start_term(share)
      100..=107 => :rewrite_verse(verse, Passage.all[rng.below(4)])
      108..=113 => :set_disabled(adult, rng.below(3) == 0)
      114..=125 => :set_own_share(child, own_share)
      else => :set_teaching(adult, rng.below(3) == 0)
    }

    is_wanted_anyway = step is :rewrite_verse(_, _) | :set_link(_, _, _) | :set_own_share(_, _)
    if diary.allows(step) or is_wanted_anyway or rng.below(10) == 0 { return step }
  }
}

test "they agree through several busy terms" {
  set_time_limit(5m)
  var rng = random.new(each(1..=8))
  play(() => {
    var school = School(), taken = 0, has_seen_star_line = false

    // It goes on until this seed has tried enough.
    while taken < 100 or school.diary.pages.size < 2 or not has_seen_star_line {
      expect taken < 400
      school.take_step(likely_step(school.diary, edit rng))
      school.compare()
      taken += 1
      has_seen_star_line = has_seen_star_line or not school.diary.lines().1.is_empty()
    }
  })
}
