// The teacher's list of every child.
import locale
import extra/data_table
import ../../src/children
import ../../src/parents
import ../../src/roll { Pupil }
import ./calendar
import ./layout { Shell }
import ./tally { TallyMarks }

view ClassScreen() at "/class" in Shell {
  live pupils = await Server.roll.everyone()
  live newcomers = await Server.parents.newcomers()
  live size = @pupils.count(pupil => pupil.is_in_class)

  <title>"Class"</title>
  <header>
    <hgroup>
      <h1>"Class"</h1>
      <p>{@size.with_noun("child", "children")}</p>
    </hgroup>
    <NewChildForm/>
  </header>
  if not @newcomers.is_empty() {
    names = @newcomers.map(parent => "{parent.name} ({parent.email})")
    <p class="alert warning">
      "Waiting to be linked to a child: {locale.list(names)}. Open the child's record, and add them as a parent."
    </p>
  }
  <ClassTable pupils={@pupils}/>
}

view NewChildForm() {
  <form
    class="row new-child"
    on.submit={
      _ = await Server.children.add(form)
      form.reset()
    }
  >
    <div>
      <input
        name="name"
        aria-label="Child's name"
        placeholder="Child's name"
        autocomplete="off"
        required
      />
    </div>
    <div>
      <input
        name="share"
        aria-label="Own share (optional)"
        placeholder="Own share (optional)"
        inputmode="numeric"
        autocomplete="off"
      />
    </div>
    <button class="primary">"Add child"</button>
  </form>
}

view ClassTable(pupils: List<Pupil>) {
  live columns = [
    data_table.column("name", "Child"),
    data_table.column("tally", "Panes and stars", cell_class: "marks", has_data: false),
    data_table.column("last_heard", "Last heard"),
    data_table.column("parents", "Parents", sortable: false, cell_class: "wrap"),
  ]
  live table = data_table.table(pupils, pupil => pupil.id, @columns, default_sort: "name")

  <data_table.Table
    table={@table}
    label="Children"
    empty="Add the first child, and their panes will be kept for them."
  >
    view cell(pupil, field) {
      match field {
        "name" => <a class="row-link" href="/children/{pupil.id}">{pupil.name}</a>
        "tally" => <Progress pupil={pupil}/>
        "last_heard" => "{pupil.last_heard.map(at => calendar.days_ago(at)) else "not yet"}"
        "parents" if pupil.parents.is_empty() => <span class="muted">"None linked"</span>
        "parents" => "{locale.list(pupil.parents)}"
        else => "{@table.cell_text(pupil, field)}"
      }
    }
  </data_table.Table>
  if @table.page_count > 1 { <data_table.Footer table={@table}/> }
}

view Progress(pupil: Pupil) {
  <span class="row">
    if pupil.is_in_class {
      <TallyMarks tally={pupil.tally} has_left={false}/>
    } else {
      <span class="badge">"Left"</span>
    }
    if pupil.own_share is some(share) { <span class="badge">"Own share: {share}"</span> }
  </span>
}
