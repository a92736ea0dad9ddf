// The first screen that anyone sees when they've signed in.
import ../../src/account
import ./layout { Shell }

view HomeScreen() at "/" in Shell {
  live me = await Server.account.me()

  <h1>"Welcome, {@me.name}"</h1>
  if @me.is_teacher { <a href="/term">"Plan the term"</a> }
}
