// One child's record.
import ../../src/account
import ../../src/records
import ./child_settings { ChildSettings }
import ./layout { Shell }

view ChildScreen(id: Text) at "/children/{id}" in Shell {
  live me = await Server.account.me()
  live record = await Server.records.of_child(id)

  <title>{@record.name}</title>
  <h1>{@record.name}</h1>
  if @me.is_teacher { <ChildSettings record={@record}/> }
}
