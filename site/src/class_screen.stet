// The teacher's list of every child.
import extra/data_table
import ../../src/children
import ../../src/roll { Pupil }
import ./layout { Shell }

view ClassScreen() at "/class" in Shell {
  live pupils = await Server.roll.everyone()
  live size = @pupils.count(pupil => pupil.is_in_class)

  <title>"Class"</title>
  <header>
    <hgroup>
      <h1>"Class"</h1>
      <p>{@size.with_noun("child", "children")}</p>
    </hgroup>
    <NewChildForm/>
  </header>
  <ClassTable pupils={@pupils}/>
}

view NewChildForm() {
  <form
    class="row"
    on.submit={
      _ = await Server.children.add(form)
      form.reset()
    }
  >
    <div>
      <input
        name="name"
        aria-label="Child's name"
        placeholder="Child's name"
        autocomplete="off"
        required
      />
    </div>
    <button class="primary">"Add child"</button>
  </form>
}

view ClassTable(pupils: List<Pupil>) {
  live columns = [data_table.column("name", "Child")]
  live table = data_table.table(pupils, pupil => pupil.id, @columns, default_sort: "name")

  <data_table.Table
    table={@table}
    label="Children"
    empty="Add the first child, and their panes will be kept for them."
  >
    view cell(pupil, field) {
      match field {
        "name" => <strong>{pupil.name}</strong>
        else => "{@table.cell_text(pupil, field)}"
      }
    }
  </data_table.Table>
  if @table.page_count > 1 { <data_table.Footer table={@table}/> }
}
