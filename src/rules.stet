// What each of the rules in rule_list.stet means. Each compares the State before a change with the
// State after it, and reads only the rows that changed.
import server/members { Members }
import server/private_rows { Private }
import ./facts
import ./reference
import ./state { State, Term }

pub fn sets_only_own_name(before: State, after: State, user_id: Str) -> Bool {
  after.names.all_changes(before.names, (id, _, _) => id == user_id)
}

pub fn lists_verses_once(before: State, after: State) -> Bool {
  after.verses.all_changes(before.verses, (key, old_verse, new_verse) => {
    verse = new_verse else return true
    named = reference.key(verse.reference)
    old_verse.map(it => reference.key(it.reference)) == named
      or after.verses.count_by(it => it.reference, (key.0, named)) == 1
  })
}

// A confirmation has only its verse's id, so the verse's reference is all that says what was said.
pub fn keeps_confirmed_references(before: State, after: State) -> Bool {
  after.verses.all_changes(before.verses, (key, old_verse, new_verse) => {
    (some(was), some(now)) = (old_verse, new_verse) else return true
    reference.key(was.reference) == reference.key(now.reference)
      or after.times_confirmed(key.0, key.1) == 0
  })
}

pub fn leaves_class_alone(before: State, after: State) -> Bool {
  after.terms.all_changes(before.terms, (_, _, _) => false)
    and after.verses.all_changes(before.verses, (_, _, _) => false)
    and after.children.all_changes(before.children, (_, _, _) => false)
    and after.places.all_changes(before.places, (_, _, _) => false)
    and after.parents.all_changes(before.parents, (_, _, _) => false)
}

// A link that was made before its account was disabled may stay.
pub fn links_no_disabled_account(before: State, after: State, accounts: Members) -> Bool {
  after.parents.all_changes(before.parents, (key, old_link, new_link) => {
    new_link is none or old_link is not none or accounts.get(key.0)?.disabled != true
  })
}

// A teacher may clear a report, but can't make one.
pub fn reports_only_as_parent(before: State, after: State, user_id: Str, is_teacher: Bool) -> Bool {
  after.reports.all_changes(before.reports, (key, _, report) => {
    before.is_parent_of(user_id, key.1) or (is_teacher and report is none)
  })
}

pub fn leaves_hearings_alone(before: State, after: State) -> Bool {
  after.confirmations.all_changes(before.confirmations, (_, _, _) => false)
    and after.attempts.all_changes(before.attempts, (_, _, _) => false)
}

// A confirmation may be added or removed, but never replaced by another.
pub fn confirms_once(before: State, after: State) -> Bool {
  after.confirmations.all_changes(before.confirmations, (key, old_row, new_row) => {
    new_row is none or (old_row is none and after.is_in_class(key.0, key.1))
  })
}

pub fn confirms_references_once(before: State, after: State) -> Bool {
  after.confirmations.all_changes(before.confirmations, (key, _, row) => {
    row is none or not after.has_said_twin(key)
  })
}

// "Not yet" clears a report, and saves a try of the same verse. An earlier try passes this too.
pub fn keeps_reports(before: State, after: State, user_id: Str) -> Bool {
  after.reports.all_changes(before.reports, (key, _, report) => {
    report is not none
      or before.is_parent_of(user_id, key.1)
      or after.attempts.has(key)
      or not after.verses.has((key.0, key.2))
      or not after.children.has(key.1)
  })
}

pub fn keeps_tries_and_places(before: State, after: State) -> Bool {
  after.attempts.all_changes(before.attempts, (key, _, attempt) => {
    attempt is not none or not after.children.has(key.1)
  })
    and after.places.all_changes(before.places, (key, _, place) => {
      place is not none or not after.children.has(key.1)
    })
}

// Leaving or coming back mustn't bring another share with it.
pub fn sets_shares_in_class(before: State, after: State) -> Bool {
  after.places.all_changes(before.places, (key, old_place, new_place) => {
    place = new_place else return true
    if place.own_share == old_place?.own_share { return true }
    term = after.terms.get(key.0) else return false
    fits_term = if place.own_share is some(own) { own <= term.share } else { true }
    fits_term and not place.has_left and old_place?.has_left != true
  })
}

// This counts both places against the same term and verses, so only the child's own share differs.
pub fn keeps_panes_lit(before: State, after: State) -> Bool {
  after.places.all_changes(before.places, (key, old_place, new_place) => {
    (some(was), some(now), some(term)) =
      (old_place, new_place, after.terms.get(key.0)) else return true
    filled =
      min(after.confirmations.count_under(key), min(was.own_share else term.share, term.share))
    (now.own_share else term.share) >= filled
  })
}

// This is about one change: it removes no term, starts none while the last is open, and reopens
// only the latest. It overlaps with the next rule, but is proved whatever rows were saved before.
pub fn opens_only_latest_term(before: State, after: State) -> Bool {
  after.terms.all_changes(before.terms, (number, old_term, new_term) => {
    if new_term is none { return false }
    if old_term is none and after.is_open(number - 1) { return false }
    before.is_open(number) or not after.is_open(number) or number == after.latest_term()
  })
}

// This is about all the terms: they're numbered from 1 with no gap, and only the last may be open.
// Saved data is tested against it as a release starts, and `latest_term` and facts.is_valid rest on
// it. But a change is only proved to keep it if the rows were valid before.
pub fn terms_follow_each_other(before: State, after: State) -> Bool {
  (was_latest, latest) = (before.terms.size(), after.terms.size())
  (latest == was_latest or (latest > was_latest and not after.is_open(was_latest)))
    and after.terms.all_changes(before.terms, (number, _, term) => {
      term is some(saved) and 1 <= number <= latest and (saved.is_finished or number == latest)
    })
}

// All that can happen to a finished term is that it's reopened.
pub fn leaves_finished_terms_alone(before: State, after: State) -> Bool {
  keeps_plans = after.terms.all_changes(before.terms, (_, old_term, new_term) => {
    previous = old_term else return true
    not previous.is_finished or new_term == Term { ..previous, is_finished: false }
  })

  keeps_plans
    and after.verses.all_changes(before.verses, (key, _, _) => after.is_open(key.0))
    and after.places.all_changes(before.places, (key, _, _) => after.is_open(key.0))
    and after.reports.all_changes(before.reports, (key, _, _) => after.is_open(key.0))
    and after.attempts.all_changes(before.attempts, (key, _, _) => after.is_open(key.0))
    and after.confirmations.all_changes(before.confirmations, (key, _, _) => after.is_open(key.0))
}

pub fn rows_belong_to_their_child(before: State, after: State) -> Bool {
  after.children.all_changes(before.children, (id, _, row) => owns(id, row))
    and after.reports.all_changes(before.reports, (key, _, row) => owns(key.1, row))
    and after.attempts.all_changes(before.attempts, (key, _, row) => owns(key.1, row))
    and after.confirmations.all_changes(before.confirmations, (key, _, row) => owns(key.1, row))
}

fn owns<T>(child_id: Str, row: Private<T>?) -> Bool {
  if row is some(saved) { saved.owner == child_id } else { true }
}

pub fn confirmed_verses_are_listed(before: State, after: State) -> Bool {
  after.confirmations.all_changes(before.confirmations, (key, _, row) => {
    row is none or after.verses.has((key.0, key.2))
  })
    and after.verses.all_changes(before.verses, (key, _, verse) => {
      verse is not none or after.times_confirmed(key.0, key.1) == 0
    })
}

pub fn confirmed_children_have_places(before: State, after: State) -> Bool {
  after.confirmations.all_changes(before.confirmations, (key, _, row) => {
    row is none or after.places.has((key.0, key.1))
  })
    and after.places.all_changes(before.places, (key, _, place) => {
      place is not none or after.confirmations.count_under(key) == 0
    })
}

// A place that outlived its child would keep panes that nobody could fill.
pub fn places_and_links_have_children(before: State, after: State) -> Bool {
  after.places.all_changes(before.places, (key, _, place) => {
    place is none or (after.terms.has(key.0) and after.children.has(key.1))
  })
    and after.parents.all_changes(before.parents, (key, _, link) => {
      link is none or after.children.has(key.1)
    })
    and after.children.all_changes(before.children, (id, _, child) => {
      child is not none or is_forgotten(after, id)
    })
}

// This reads every place and link, but only when a child is deleted.
fn is_forgotten(db: State, child_id: Str) -> Bool {
  claim result == facts.is_forgotten(db, child_id)

  db.places.all().keys().all(key => key.1 != child_id)
    and db.parents.all().keys().all(key => key.1 != child_id)
}
