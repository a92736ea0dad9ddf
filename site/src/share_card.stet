// Where a teacher fits a child's share of the open term.
import editing { Draft }
import ../../src/children
import ../../src/records { Record }
import ./layout { Field }

pub view ShareCard(record: Record, own_share: Int?) {
  var is_editing = false

  <div class="card stack share">
    <h2>"Share"</h2>
    <p>{in_words(record.name, own_share, record.term.plan.share)}</p>
    if record.has_left {
      <p class="muted">"It can't be changed while they're marked as left."</p>
    } else if @is_editing {
      <ShareForm record={record} own_share={own_share} on.close={@is_editing = false}/>
    } else {
      <button on.click={@is_editing = true}>"Change share"</button>
    }
  </div>
}

fn in_words(name: Str, own_share: Int?, term_share: Int) -> Text {
  terms = term_share.with_noun("pane", "panes")
  own = own_share else return "{name} follows the term's share of {terms}."
  has_own = "{name} has their own share of {own.with_noun("pane", "panes")}"
  if own > term_share {
    "{has_own}, but the term's {terms} is the limit for now."
  } else {
    "{has_own}."
  }
}

view ShareForm(record: Record, own_share: Int?, on.close) {
  var draft = Draft.of(own_share)

  <form
    edits={edit @draft}
    key={record.child_id}
    on.submit={
      await Server.children.set_share(record.term.number, record.child_id, form)
      on.close()
    }
  >
    // A refusal names the field "share", and is shown here.
    <fieldset name="share">
      <Field
        label="Own share"
        hint="Leave it blank to follow the term's share of {record.term.plan.share}. A larger share turns stars into panes, and can't then go back below them."
        inputmode="numeric"
        autocomplete="off"
        value={edit @draft}
        autofocus
      />
    </fieldset>
    <footer>
      <button type="button" on.click={on.close()}>"Cancel"</button>
      <button class="primary">"Save"</button>
    </footer>
  </form>
}
