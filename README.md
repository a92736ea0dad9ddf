# A Window We All Fill

A Sunday school class fills one stained glass window by learning memory verses. Every child has the same share of its panes, so nobody can race ahead, and each extra verse earns a private star.

- **A teacher** starts a term, picks its picture, lists its verses, and adds the children and their parents. On Sunday they see who still has panes to fill and has gone longest without being heard, and confirm a verse or ask for more practice.
- **A parent** sees the shared window and their own child's verses. They practice with a disappearing-words game, and report when a verse is ready.
- **The class** watches a pane light up on a full-screen window, and each term's window is kept in a gallery.

NOTES.md has the rules, and the choices that were made where the brief was silent.

## Starting it
It needs Node 22.15 or later.

    ADMIN_EMAIL=you@example.com ADMIN_PASSWORD=a-long-password stet run --watch

Open http://127.0.0.1:8081, and sign in with those. That account is the first teacher, and can invite others. Mail is printed in the terminal. Parents can also join by themselves, and see nothing until a teacher links them to a child.

To check it, run `stet prove --thorough` and `stet test --thorough --scripts`.

## What's proved, and what's only tested
**Proved for every change to the saved data** (src/state.stet):
- Only a teacher changes the terms, the verses, the class and who is whose parent, or records what a child has said.
- Only a child's own parent reports practice.
- A child has at most one confirmation of each listed verse. It's only made while they're in the class, and while it stands, neither the verse nor their place in that term can be removed.
- Nothing in a finished term changes unless it's reopened, and only the latest term can be opened.

**Proved of the functions that decide:**
- Given how many verses each child has said, no child fills more than their share, and the rest are stars. Each child's unfilled panes are kept whatever the others do, a star makes no difference to the window, and the window is complete just when every child in the class has filled their share (src/shares.stet). Counting the verses for those functions is only tested.
- A signed-in user is given the key to a child's rows just when they're that child's parent or a teacher (src/access.stet). The compiler checks that nothing else makes such a key, apart from a function that only teachers can reach, and that the window is made without one.
- In the teacher's line, nobody waits behind a child who was heard more recently (src/roll.stet). Choosing who is in the line, and finding when each was last heard, are only tested.

**Only tested:**
- That a family learns nothing of another child from any reply, even by a count or a refusal, beyond the window's totals (src/secrets.tests). In a class of two, those totals do tell one family how many panes the other has filled.
- That the same reference can't be listed twice in a term. It goes by spelling, so "Ps 23" and "Psalm 23" count as different verses.
- That the window is drawn with the right number of equal panes, and fills from the sill upward.
- Every screen, and what happens with stale screens, people acting at once, lost replies and crashes.

## Finding your way
- src/ is the server. Start with state.stet, which has the data and its rules, then shares.stet and access.stet. The other files export what the screens call.
- site/src/ is the page, and site/src/glass/ draws the window.
- The page uses Stet's data table, dialogs, toasts, tabs, menus and combobox. It leaves out extra/sortable, since verses go in the order of their Sundays. The line of children and the list of accounts aren't data tables, since the line mustn't be re-sorted and neither has columns.

## Putting it online
Stet's pages are experimental.

For a hosting service, run `stet release --verify --target x86_64-linux-gnu` and then `stet deploy docker`, which adds a Dockerfile and out/backup. Ship everything in out/, and give it these settings. `stet doc DEPLOY BACKUPS` has the rest.
- HOST=0.0.0.0 serves other machines, and PORT is 8080 by default. HOSTS lists the names that people call it by, separated by commas, such as notes.example.com or a router's nas.lan or nas.fritz.box. The server refuses any other, apart from an address or a local name such as localhost.
- STET_BEHIND_PROXY=https says that a proxy in front of it handles TLS. With no proxy, as on a local network, set it to `none`. Passwords and cookies then travel unencrypted.
- DATA is the folder that it saves in, which has to be on a disk that lasts. After the first start, set DATA_THERE=1, so that it won't start empty if that disk is missing. Back it up with `out/backup --from FOLDER --to NEW_FOLDER`, and never with cp.
- ADMIN_EMAIL and ADMIN_PASSWORD add an admin. Use an address that's yours, since its mail can reset the password. If no admin can sign in, a new address adds another.
- SMTP is the mail relay's HOST:PORT, and SMTP_LOGIN is user:password@HOST if it needs a login. MAIL_FROM is the sender's address, and SITE_URL is where a mail's links lead.
