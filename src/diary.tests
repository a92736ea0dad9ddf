// A plain diary of a class, written from SPEC.md and NOTES.md. It calls none of the server's code,
// and model.tests compares the two.
import ./shares { Glass, Tally }

pub type Child = eve | noah | ruth | zoe
pub type Adult = ann | bo | teacher
pub type Passage = john | psalm | luke | acts  // in the order of their Sundays
pub type SmallShare = Int where 1 <= it <= 3
pub type TypedShare = Int where 0 <= it <= 4  // which may be too small or too large

pub type Step =
  | confirm(Child, Passage)
  | not_yet(Child, Passage)
  | take_back(Child, Passage)
  | report(Adult, Child, Passage)
  | withdraw(Adult, Child, Passage)
  | add_verse(Passage)
  | rewrite_verse(from: Passage, to: Passage)
  | remove_verse(Passage)
  | add_child(Child, TypedShare?)
  | delete_child(Child)
  | set_in_class(Child, Bool)
  | set_link(Adult, Child, Bool)
  | set_disabled(Adult, Bool)
  | set_teaching(Adult, Bool)
  | set_share(SmallShare)
  | set_own_share(Child, TypedShare?)
  | finish_term
  | reopen_term
  | start_term(SmallShare)
  | crash

// `verse` is none once it's been removed from the list. Each step has a minute to itself.
data Hearing { child: Child, verse: Passage?, is_confirmed: Bool, minute: Int }
data Practice { child: Child, verse: Passage, minute: Int }

// One term. `class` includes those who have `left`.
pub data Page {
  share: SmallShare,
  class: List<Child>,
  verses: List<Passage> = [],
  left: List<Child> = [],
  own_shares: List<(Child, Int)> = [],
  heard: List<Hearing> = [],
  practiced: List<Practice> = [],
  is_finished: Bool = false,
}

// `children` are in the order that they were added.
pub data Diary {
  pages: List<Page>,
  children: List<Child>,
  links: List<(Adult, Child)>,
  disabled: List<Adult> = [],
  teachers: List<Adult> = [:teacher],
}

pub fn Diary.page(self) -> Page { @pages[@pages.size - 1] }

pub fn Diary.allows(self, step: Step) -> Bool {
  page = @page()
  is_open = not page.is_finished
  match step {
    :confirm(child, verse) | :not_yet(child, verse) => page.may_learn(child, verse)
    :take_back(child, verse) => is_open and page.is_in_class(child) and page.verses.has(verse)
    :report(adult, child, verse) | :withdraw(adult, child, verse) =>
      @links.has((adult, child)) and not @disabled.has(adult) and page.may_learn(child, verse)
    :add_verse(verse) => is_open and not page.verses.has(verse)
    :rewrite_verse(from, to) => is_open
      and page.verses.has(from)
      and (from == to or not (page.verses.has(to) or page.is_said(from)))
    :remove_verse(verse) => is_open and page.verses.has(verse) and not page.is_said(verse)
    :add_child(child, share) => is_open and not @children.has(child) and page.may_have(child, share)
    :set_own_share(child, share) =>
      is_open and page.is_in_class(child) and page.may_have(child, share)
    :delete_child(child) => is_open
      and @children.has(child)
      and page.said_by(child).is_empty()
      and not @pages.any(earlier => earlier.is_finished and earlier.class.has(child))
    :set_in_class(child, _) => is_open and @children.has(child)
    :set_link(adult, child, true) => @children.has(child) and not @disabled.has(adult)
    // The first teacher takes these steps, and can't change their own account.
    :set_disabled(adult, _) | :set_teaching(adult, _) => adult is not :teacher
    :set_share(_) | :finish_term => is_open
    :start_term(_) => not is_open
    :set_link(_, _, false) | :reopen_term | :crash => true
  }
}

pub fn Diary.write(edit self, step: Step, minute: Int) {
  @pages[@pages.size - 1].write(step, minute)
  match step {
    :add_child(child, _) => @children.push(child)
    :delete_child(child) => {
      @children.retain(it => it != child)
      @links.retain(it => it.1 != child)
    }
    :set_link(adult, child, is_linked) => {
      @links.retain(it => it != (adult, child))
      if is_linked { @links.push((adult, child)) }
    }
    :set_disabled(adult, is_disabled) => {
      @disabled.retain(it => it != adult)
      if is_disabled { @disabled.push(adult) }
    }
    :set_teaching(adult, is_teacher) => {
      @teachers.retain(it => it != adult)
      if is_teacher { @teachers.push(adult) }
    }
    :start_term(share) => {
      class = @children.filter(child => @page().is_in_class(child))
      @pages.push(Page { share, class })
    }
    else => {}
  }
}

fn Page.write(edit self, step: Step, minute: Int) {
  match step {
    :confirm(child, verse) => @heard.push(Hearing { child, verse, is_confirmed: true, minute })
    :not_yet(child, verse) => {
      @heard.push(Hearing { child, verse, is_confirmed: false, minute })
      @practiced.retain(it => (it.child, it.verse) != (child, verse))
    }
    :take_back(child, verse) =>
      @heard.retain(it => not (it.is_confirmed and it.child == child and it.verse == verse))
    :report(_, child, verse) => @practiced.push(Practice { child, verse, minute })
    :withdraw(_, child, verse) => @practiced.retain(it => (it.child, it.verse) != (child, verse))
    :add_verse(verse) => @verses.push(verse)
    :rewrite_verse(from, to) => {
      @verses = @verses.map(it => if it == from { to } else { it })
      for edit report in @practiced {
        if report.verse == from { report.verse = to }
      }

      // A try goes with the entry, but nothing changes which verse a child has said.
      for edit hearing in @heard {
        if hearing.verse == from and not hearing.is_confirmed { hearing.verse = to }
      }
    }
    :remove_verse(verse) => {
      @verses.retain(it => it != verse)
      @practiced.retain(it => it.verse != verse)
      for edit hearing in @heard {
        if hearing.verse == verse { hearing.verse = none }
      }
    }
    :add_child(child, share) => {
      @class.push(child)
      @left.retain(it => it != child)
      @write_own_share(child, share)
    }
    :set_own_share(child, share) => @write_own_share(child, share)
    :set_in_class(child, true) => {
      if not @class.has(child) { @class.push(child) }
      @left.retain(it => it != child)
    }
    :set_in_class(child, false) => @left.push(child)
    :delete_child(child) => {
      @class.retain(it => it != child)
      @write_own_share(child, none)
      @heard.retain(it => it.child != child)
      @practiced.retain(it => it.child != child)
    }
    :set_share(share) => @share = share
    :finish_term => @is_finished = true
    :reopen_term => @is_finished = false
    :set_link(_, _, _) | :set_disabled(_, _) | :set_teaching(_, _) | :start_term(_) | :crash => {}
  }
}

fn Page.write_own_share(edit self, child: Child, share: TypedShare?) {
  @own_shares.retain(it => it.0 != child)
  if share is some(number) { @own_shares.push((child, number)) }
}

pub fn Page.own_share(self, child: Child) -> Int? {
  @own_shares.first_where(it => it.0 == child)?.1
}

fn Page.share_of(self, child: Child) -> Int {
  if @own_share(child) is some(own) and own < @share { own } else { @share }
}

fn Page.may_have(self, child: Child, share: TypedShare?) -> Bool {
  number = share else return true
  number != 0 and number <= @share and @tally(child).panes <= number
}

pub fn Page.is_in_class(self, child: Child) -> Bool { @class.has(child) and not @left.has(child) }

fn Page.said_by(self, child: Child) -> List<Hearing> {
  @heard.filter(it => it.child == child and it.is_confirmed)
}

fn Page.has_said(self, child: Child, verse: Passage) -> Bool {
  @said_by(child).any(it => it.verse == verse)
}

fn Page.is_said(self, verse: Passage) -> Bool { Child.all.any(child => @has_said(child, verse)) }

fn Page.may_learn(self, child: Child, verse: Passage) -> Bool {
  not @is_finished and @is_in_class(child) and @verses.has(verse) and not @has_said(child, verse)
}

// Each verse takes one of the child's empty panes, until there are none.
pub fn Page.tally(self, child: Child) -> Tally {
  var tally = Tally { panes: 0, stars: 0, to_fill: @share_of(child) }
  for _ in @said_by(child) {
    if tally.to_fill == 0 {
      tally.stars += 1
    } else {
      tally.to_fill -= 1
      tally.panes += 1
    }
  }

  if not @is_in_class(child) { tally.to_fill = 0 }
  tally
}

pub fn Page.glass(self) -> Glass {
  tallies = @class.map(child => @tally(child))
  Glass { lit: tallies.sum(it => Int(it.panes)), unlit: tallies.sum(it => Int(it.to_fill)) }
}

// A line for each listed verse, which says how the child is getting on with it.
pub fn Page.record(self, child: Child) -> List<Text> {
  Passage.all
    .filter(verse => @verses.has(verse))
    .map(verse => "{verse.name}: {@status(child, verse)}")
}

fn Page.status(self, child: Child, verse: Passage) -> Text {
  for earlier, said in @said_by(child) {
    if said.verse != verse { continue }
    return "{if earlier < @share_of(child) { "pane" } else { "star" }} at {said.minute}"
  }

  if @practiced.first_where(it => it.child == child and it.verse == verse) is some(report) {
    return "practiced at {report.minute}"
  }

  tried = @heard.last_where(it => it.child == child and it.verse == verse) else return "not started"
  "tried at {tried.minute}, with tip {tried.minute}"
}

pub fn Page.last_heard(self, child: Child) -> Int? {
  @heard.last_where(it => it.child == child)?.minute
}

// The verses that were said in these minutes and now fill a pane, in order, for as long as the term
// is open.
pub fn Page.said_in(self, first_minute: Int, last_minute: Int) -> List<Passage> {
  if @is_finished { return [] }
  @heard
    .filter(it => it.is_confirmed and first_minute <= it.minute <= last_minute)
    .filter(it => @said_by(it.child)[..@tally(it.child).panes].has(it))
    .map(it => it.verse else panic("a verse that was said has been removed"))
}

pub fn Page.waiting_to_be_heard(self, child: Child) -> List<Passage> {
  Passage.all.filter(verse => {
    @practiced.any(it => it.child == child and it.verse == verse) and not @has_said(child, verse)
  })
}

// Each child who is heard goes to the back. Returns the lines for panes and for stars.
pub fn Diary.lines(self) -> (List<Child>, List<Child>) {
  page = @page()
  var line = copy @children
  for hearing in page.heard {
    line.retain(it => it != hearing.child)
    line.push(hearing.child)
  }

  line.retain(child => page.is_in_class(child))
  full = line.filter(child => page.tally(child).to_fill == 0)
  (
    line.filter(child => not full.has(child)),
    full.filter(child => not page.waiting_to_be_heard(child).is_empty()),
  )
}
