import server/access_test { Customer }
import server/scenarios
import ./account { joined, signed_in }
import ./helpers { add_family, add_verse, confirming, reporting, teacher_with_term }
import ./main { play }
import ./parents
import ./people { invited }
import ./verses

// This fails if a user can see or change what's another's, or use what's only for staff. It finds
// each export by itself. secrets.tests covers what a shared one might give away.
test "each route keeps users apart" with scenarios {
  set_time_limit(5m)
  access_test.run(play_in_term, set_up_users, [
    :shared("/_calls/account/join"),
    :shared("/_calls/reset/*"),
    :shared_reply("/_calls/windows/all"),  // It counts every family's panes.
  ])
}

// What a lower role may use is listed after `except`, so that a route that's added later has to be
// refused too.
const only_for_teachers = """
  /_calls/* except /_calls/account/* /_calls/reset/* /_calls/session /_calls/sign_out
  /_calls/practice/* /_calls/records/* /_calls/windows/*
  """

const only_for_admins = """
  /_calls/people/* except /_calls/people/list /_calls/people/invite /_calls/people/withdraw
  /_calls/people/set_disabled
  """

fn play_in_term(scene: fn()) {
  play(() => {
    teacher = teacher_with_term()
    _ = (add_verse(teacher, "John 11:35"), add_verse(teacher, "Psalm 23:1"))
    scene()
  })
}

// This is called for each of two families, on one server.
fn set_up_users(name: Str) -> Customer {
  (signed_out, admin) = (joined("old-{name}"), signed_in("admin"))
  (user, child) = add_family(admin, name, "Child of {name}")
  expect signed_out.post("/_calls/sign_out", "").status() == 204
  ((clerk, _), (leaver, leaver_id)) =
    (invited("clerk-{name}", :teacher), invited("left-{name}", :teacher))
  admin.send(Server.parents.link(child, leaver_id))
  listed = admin.send(Server.verses.list())
  _ = admin.send(confirming(child, listed[0]))
  user.send(reporting(child, listed[1]))
  Customer {
    people: [user],
    staff: [copy admin, copy clerk],  // They may see every user's data.
    staff_only: [only_for_teachers],
    refused: [(signed_out, "/_calls/account/me"), (clerk, only_for_admins)],
    leavers: [(leaver, admin.new_call(Server.people.set_disabled(leaver_id, true)))],
  }
}
