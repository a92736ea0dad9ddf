// What it means for the teacher's lines to agree with the saved rows. roll.stet claims that they
// do.
import ./facts
import ./roll { Pupil }
import ./state { State }

pub spec fn has_panes_to_fill(db: State, term: Int, child_id: Str) -> Bool {
  is_listed_in_class(db, term, child_id)
    and facts.verses_said(db, term, child_id) < facts.share(db, term, child_id)
}

pub spec fn is_ready_for_star(db: State, term: Int, child_id: Str) -> Bool {
  is_listed_in_class(db, term, child_id)
    and facts.verses_said(db, term, child_id) >= facts.share(db, term, child_id)
    and has_practiced(db, term, child_id)
}

spec fn is_listed_in_class(db: State, term: Int, child_id: Str) -> Bool {
  db.terms.row(term) is not none
    and db.children.row(child_id) is not none
    and facts.is_in_class(db, term, child_id)
}

pub spec fn has_practiced(db: State, term: Int, child_id: Str) -> Bool {
  opaque

  any verse_id: Text {
    db.verses.row((term, verse_id)) is not none
      and db.reports.row((term, child_id, verse_id)) is not none
      and db.confirmations.row((term, child_id, verse_id)) is none
  }
}

// Whether the child said or tried a verse of this term at that moment.
pub spec fn was_heard_at(db: State, term: Int, child_id: Str, at: Moment) -> Bool {
  any verse_id: Text {
    facts.confirmation(db, (term, child_id, verse_id))?.at == at
      or facts.attempt(db, (term, child_id, verse_id))?.at == at
  }
}

pub spec fn is_last_hearing(db: State, term: Int, child_id: Str, last: Moment?) -> Bool {
  opaque

  none_later = every at: Moment {
    if was_heard_at(db, term, child_id, at) { last is some(heard) and at <= heard }
  }

  none_later and if last is some(heard) { was_heard_at(db, term, child_id, heard) } else { true }
}

pub spec fn is_as_saved(db: State, term: Int, pupil: Pupil) -> Bool {
  pupil.is_in_class == facts.is_in_class(db, term, pupil.id)
    and pupil.own_share == facts.own_share(db, term, pupil.id)
    and facts.is_tally_of(db, term, pupil.id, pupil.tally)
    and is_last_hearing(db, term, pupil.id, pupil.last_heard)
    and pupil.practiced.is_empty() == not has_practiced(db, term, pupil.id)
}

// Nobody waits behind a child who has been heard since they were.
pub spec fn goes_by_longest_wait(line: [Pupil]) -> Bool {
  every later in 0..line.size {
    every earlier in 0..later {
      if line[earlier].last_heard is some(heard) {
        line[later].last_heard is some(heard_later) and heard.ms() <= heard_later.ms()
      }
    }
  }
}

// A child's id sorts after those of the children who were added before them.
pub spec fn breaks_ties_by_id(line: [Pupil]) -> Bool {
  every later in 0..line.size {
    every earlier in 0..later {
      if line[earlier].last_heard == line[later].last_heard { line[earlier].id < line[later].id }
    }
  }
}

pub spec fn is_fair_line(db: State, term: Int, line: [Pupil]) -> Bool {
  line.all_distinct(pupil => pupil.id)
    and line.all(pupil => is_as_saved(db, term, pupil))
    and goes_by_longest_wait(line)
    and breaks_ties_by_id(line)
}
