// Warns the teacher of who may not fill their panes by the term's last day.
import calls { Edit }
import widgets/toasts
import ../../share/finishing
import ../../src/children
import ../../src/roll { Pupil }

// `line` has the children who have panes to fill.
pub view MayNotFinish(line: List<Pupil>, term: Int, sundays: Size) {
  live behind = line.filter(pupil => finishing.may_not_finish(pupil.tally.to_fill, sundays))

  if not @behind.is_empty() {
    <hgroup>
      <h2>"May not finish"</h2>
      <p>"These children have more panes to fill than there are Sundays left."</p>
    </hgroup>
    <ol class="turns may-not-finish">
      for pupil in @behind { <Behind pupil={pupil} term={term} sundays={sundays}/> }
    </ol>
  }
}

view Behind(pupil: Pupil, term: Int, sundays: Size) {
  fn set_share(share: Int) {
    _ = await Server.children.set_share(term, pupil.id, Edit<Int?>.of(pupil.own_share, share))
    toasts.show("{pupil.name}'s share is now {share.with_noun("pane", "panes")}.", kind: :success)
  }

  <li class="turn" tabindex="-1">
    <div>
      <h3>{pupil.name}</h3>
      <small>"{pupil.tally.to_fill.with_noun("pane", "panes")} to fill"</small>
    </div>
    if finishing.suggested_share(pupil.tally.panes, pupil.tally.to_fill, sundays) is some(share) {
      <button aria-label="Set share to {share} for {pupil.name}" on.click={await set_share(share)}>
        "Set share to {share}"
      </button>
    }
  </li>
}
