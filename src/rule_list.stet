// The list of rules that the saved data follows. rules.stet says what each one means.
part of state

// Both `rules` and `invariants` have these two.
const terms_rule: Literal = "the terms count from 1, and all but the latest are finished"
const strays_rule: Literal = "each place and each parent's link is for a child who is listed"

pub State is saved_state.Stored {
  keeps_members = true
  keeps_jobs = true
  staff_role = Role.teacher.rank()  // The lowest rank for an export that takes `Staff`.

  // These run after every change, and one that breaks a rule saves nothing. Each `proved require`
  // has `stet prove` show that no mutation can break that rule.
  fn rules(before: State, after: State, edit tx: saved_state.Tx) {
    // A new table won't compile until it's listed here, which is the time to give it rules.
    State {
      names: _,
      terms: _,
      verses: _,
      children: _,
      places: _,
      parents: _,
      reports: _,
      attempts: _,
      confirmations: _,
    } = after

    is_teacher = tx.role >= Role.teacher.rank()

    tx.guard_rule(
      "only a teacher can set someone else's name",
      is_teacher or rules.sets_only_own_name(before, after, tx.user_id),
    )

    tx.guard_rule("a verse is listed once in a term", rules.lists_verses_once(before, after))

    leaves_class_alone = tx.keeps_rule(
      "only a teacher runs the class",
      is_teacher or rules.leaves_class_alone(before, after),
    )
    proved require leaves_class_alone

    links_no_disabled_account = tx.keeps_rule(
      "a disabled account gains no link to a child",
      rules.links_no_disabled_account(before, after, tx.members),
    )
    proved require links_no_disabled_account

    reports_only_as_parent = tx.keeps_rule(
      "only a child's own parent reports practice",
      rules.reports_only_as_parent(before, after, tx.user_id, is_teacher),
    )
    proved require reports_only_as_parent

    leaves_hearings_alone = tx.keeps_rule(
      "only a teacher records what a child has said",
      is_teacher or rules.leaves_hearings_alone(before, after),
    )
    proved require leaves_hearings_alone

    confirms_once = tx.keeps_rule(
      "a verse is confirmed once, for a child who is in the class",
      rules.confirms_once(before, after),
    )
    proved require confirms_once

    keeps_confirmed_references = tx.keeps_rule(
      "a confirmed verse keeps its reference",
      rules.keeps_confirmed_references(before, after),
    )
    proved require keeps_confirmed_references

    confirms_references_once = tx.keeps_rule(
      "a reference that a child has said isn't confirmed for them again",
      rules.confirms_references_once(before, after),
    )
    proved require confirms_references_once

    keeps_reports = tx.keeps_rule(
      "a report is cleared only by its family, by a try, or with its verse or its child",
      rules.keeps_reports(before, after, tx.user_id),
    )
    proved require keeps_reports

    keeps_tries_and_places = tx.keeps_rule(
      "a child's tries and their place are erased only with the child",
      rules.keeps_tries_and_places(before, after),
    )
    proved require keeps_tries_and_places

    keeps_panes_lit = tx.keeps_rule(
      "a child's own share never puts out a pane that they've filled",
      rules.keeps_panes_lit(before, after),
    )
    proved require keeps_panes_lit

    opens_only_latest_term = tx.keeps_rule(
      "only the latest term is open, and none is removed",
      rules.opens_only_latest_term(before, after),
    )
    proved require opens_only_latest_term

    leaves_finished_terms_alone = tx.keeps_rule(
      "a finished term doesn't change",
      rules.leaves_finished_terms_alone(before, after),
    )
    proved require leaves_finished_terms_alone

    sets_shares_in_class = rules.sets_shares_in_class(before, after)
    tx.guard_rule(
      "a child's own share is set while they're in the class, within the term's",
      sets_shares_in_class,
    )

    // `invariants` only guards these two. They're here as well to prove that no mutation breaks
    // them.
    terms_follow_each_other = rules.terms_follow_each_other(before, after)
    tx.guard_rule(terms_rule, terms_follow_each_other)
    places_and_links_have_children = rules.places_and_links_have_children(before, after)
    tx.guard_rule(strays_rule, places_and_links_have_children)

    // These proofs rest on facts.is_valid, which `invariants` proves of the saved rows.
    if not tx.skips_proof {
      proved require if facts.is_valid(before) { sets_shares_in_class }
      proved require if facts.is_valid(before) { terms_follow_each_other }
      proved require if facts.is_valid(before) { places_and_links_have_children }
    }
  }

  // These are tested of all the saved rows too, when a new release starts.
  fn invariants(before: State, after: State, edit checks: saved_state.Checks) {
    rows_belong_to_their_child = checks.keeps_rule(
      "a private row belongs to the child that it's saved under",
      rules.rows_belong_to_their_child(before, after),
    )
    proved require rows_belong_to_their_child

    confirmed_verses_are_listed = checks.keeps_rule(
      "a confirmed verse is on its term's list",
      rules.confirmed_verses_are_listed(before, after),
    )
    proved require confirmed_verses_are_listed

    confirmed_children_have_places = checks.keeps_rule(
      "a child who has said a verse keeps their place in the window",
      rules.confirmed_children_have_places(before, after),
    )
    proved require confirmed_children_have_places

    checks.guard_rule(terms_rule, rules.terms_follow_each_other(before, after))
    checks.guard_rule(strays_rule, rules.places_and_links_have_children(before, after))

    // The rows stay valid. Proving the harder parts of that first makes it much quicker.
    spec should_be_valid = facts.is_valid(before) and checks.have_passed()
    proved require if should_be_valid { facts.has_one_open_term(after) }
    proved require if should_be_valid { facts.has_no_strays(after) }
    proved require if should_be_valid { facts.lists_what_was_said(after) }
    proved require if should_be_valid { facts.is_valid(after) }
  }
}
