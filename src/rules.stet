// The rules about saved data. They run after every change, and one that breaks a rule saves
// nothing. Each `proved require` has `stet prove` show that no mutation can break that rule.
import server/saved_state { Tx }
import ./roles { Role }
import ./state { State }

pub fn who_may_change_what(before: State, after: State, edit tx: Tx) {
  is_teacher = tx.role >= Role.teacher.rank()

  only_own_name = after.names.all_changes(before.names, (id, _, _) => id == tx.user_id)
  tx.guard_rule("only a teacher can set someone else's name", is_teacher or only_own_name)

  is_class_unchanged = after.terms.all_changes(before.terms, (_, _, _) => false)
  kept_class = tx.keeps_rule("only a teacher runs the class", is_teacher or is_class_unchanged)
  proved require kept_class
}

pub fn terms_follow_each_other(before: State, after: State, edit tx: Tx) {
  one_at_a_time = after.terms.all_changes(before.terms, (number, old_term, new_term) => {
    if old_term is none and number > 1 and after.is_open(number - 1) { return false }
    new_term is some(term) and (term.is_finished or number == after.latest_term())
  })

  kept_one_term = tx.keeps_rule("only the latest term is open, and none is removed", one_at_a_time)
  proved require kept_one_term
}
