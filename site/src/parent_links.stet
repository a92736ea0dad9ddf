// Where a teacher says who may open a child's record.
import icons { Icon }
import text_search
import widgets/combobox
import widgets/dialog
import ../../src/parents { Parent }
import ../../src/people
import ./layout { Field }

pub view ParentLinks(child_id: Text, child_name: Text) {
  live linked = Server.parents.of_child(child_id)
  var is_adding = false

  <div class="card stack parents">
    <h2>"Parents"</h2>
    if @linked is some(linked) {
      if linked.is_empty() {
        <p class="muted">"Nobody at home can see {child_name}'s verses yet."</p>
      }
      <ul class="list">
        for parent in linked {
          <ParentRow parent={parent} child_id={child_id} child_name={child_name}/>
        }
      </ul>
    }
    <button on.click={@is_adding = true}><Icon name={icons.user_plus}/>"Add a parent"</button>
  </div>
  if @is_adding {
    <dialog.Dialog
      class="stack"
      aria-label="Add a parent for {child_name}"
      on.close={@is_adding = false}
    >
      <hgroup>
        <h2>"Add a parent for {child_name}"</h2>
        <p>"They'll be able to open this record, and to report practice."</p>
      </hgroup>
      <LinkForm child_id={child_id} on.done={@is_adding = false}/>
      <InviteForm child_id={child_id} on.done={@is_adding = false}/>
    </dialog.Dialog>
  }
}

view ParentRow(parent: Parent, child_id: Text, child_name: Text) {
  fn unlink() {
    detail = "They'll no longer be able to open {child_name}'s record."
    if await dialog.confirm(
      "Unlink {parent.name}?",
      detail: detail,
      accept: "Unlink",
      is_destructive: true,
    ) {
      await Server.parents.unlink(child_id, parent.id)
    }
  }

  <li tabindex="-1">
    <div>{parent.name} <small>{parent.email}</small></div>
    if parent.is_invited { <span class="badge">"Invited"</span> }
    if parent.is_disabled { <span class="badge danger">"Disabled"</span> }
    <button class="ghost icon" aria-label="Unlink {parent.name}" on.click={await unlink()}>
      <Icon name={icons.x}/>
    </button>
  </li>
}

// Anyone can join under any name, so each option shows the address, which they've had to confirm.
view LinkForm(child_id: Text, on.done) {
  var search = ""
  live accounts = Server.people.list()
  live options = @accounts.map(everyone => everyone.filter_map(person => offered(person, @search)))

  // allow(unchecked-edit): This only adds a link, and replaces nothing.
  <form
    class="link-form"
    on.submit={
      await Server.parents.link(child_id, form)
      on.done()
    }
  >
    <div>
      <label>
        "Someone who has an account"
        <combobox.SearchableSelect
          name="parent_id"
          placeholder="Type a name"
          options={@options}
          on.search={@search = value}
          required
        />
      </label>
    </div>
    <button>"Link"</button>
  </form>
}

// A disabled account isn't suggested. It stays once it's been chosen, so that the server can say
// why it's refused.
fn offered(person: people.Person, search: Str) -> combobox.Option? {
  label: Text = "{person.name} ({person.email})"
  is_offered = if person.is_disabled {
    label == search
  } else {
    text_search.contains(label, search)
  }

  if is_offered { combobox.Option { value: person.id, label } } else { none }
}

view InviteForm(child_id: Text, on.done) {
  <form
    on.submit={
      await Server.parents.invite(child_id, form)
      on.done()
    }
  >
    <h3>"Or invite them by email"</h3>
    <Field label="Their name" name="name" required autocomplete="off"/>
    <Field label="Their email" name="email" type="email" required autocomplete="off"/>
    <footer>
      <button type="button" class="ghost" on.click={on.done()}>"Cancel"</button>
      <button>"Invite"</button>
    </footer>
  </form>
}
