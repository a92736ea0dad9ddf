# A Window We All Fill

A Sunday school class fills one stained glass window by learning memory verses. A share of its panes is kept for every child, so nobody can race ahead, and each extra verse earns a private star.

- **A teacher** starts a term, picks its picture, lists its verses, and adds the children and their parents. On Sunday they see who still has panes to fill and has gone longest without being heard, and confirm a verse or ask for more practice. They can give a child a share of their own, and once the term has a last day, they're warned of who may not finish.
- **A parent** sees the shared window and their own child's verses. They practice with a disappearing-words game, and report when a verse is ready.
- **The class** watches a pane light up on a full-screen window. When a teacher has it up, the last verse that filled a pane today is beside it to read aloud, with how many did. A star changes nothing there. Each term's window is kept in a gallery.

NOTES.md has the rules, and the choices that were made where the brief was silent.

## Lighting the first pane
You need Stet, and Node 22.15 or later. Start the program from this folder:

    ADMIN_EMAIL=you@example.com ADMIN_PASSWORD=a-long-password stet run

It begins with no data, and saves in data/. It prints its mail in the terminal, and sends none.

1. **Sign in.** Open http://127.0.0.1:8080, and use that address and password. You're the first teacher, and can invite others on the People screen.
2. **Start a term.** Press "Start a term". Name it `Spring`, set "Panes for each child" to `2`, and press "Start the term".
3. **List a verse.** Enter the reference `John 11:35` and the words `Jesus wept.`, and press "Add verse".
4. **Add a child.** Press "Class", enter the name `Eve`, and press "Add child".
5. **Invite her parent.** Press "Eve" and then "Add a parent". Enter `Ann` as their name and `ann@example.com` as their email, and press "Invite".
6. **Accept as Ann.** Find the mail "You're invited" in the terminal. Open its link in a private browser window, so that the teacher stays signed in. Enter `another-long-password`, press "Set password" and then "Sign in with it", and sign in as Ann.
7. **Report practice.** Ann sees "Eve's verses". Press "We practiced this". The window still says "0 of 2 panes filled".
8. **Hear the verse.** As the teacher, press "Today", where Eve has "Practiced John 11:35". Press her name, and then "Confirm".
9. **Show the class.** Press "Who's next?" and then "Show it large". One pane is lit, the window says "1 of 2 panes filled", and the verse is shown with it.

Parents can also join by themselves, with "Create an account", and wait for a teacher to link them to a child.

## What's proved, and what's only tested
The proofs cover what the server saves and sends. They trust Stet's store and sign-in, and say nothing of a call that panics, which saves nothing. These things are proved:
- Only a teacher changes the terms, the verses, the class and who is whose parent, or records what a child has said. Only a child's own parent reports practice, and a disabled account gains no link to a child.
- While a child has a verse confirmed, it can't be confirmed for them again that term, removed, or given another reference. Which spellings are the same reference is only tested.
- A finished term doesn't change unless it's reopened, and only the latest term is ever open. A child's name isn't part of a term.
- Each child lights a pane for each confirmed verse, up to their share, and the rest of their share stays unlit while they're in the class. Changing a child's own share puts out no pane, though lowering the term's can.
- The windows are sent to just the teachers and the linked parents, and don't depend on any child's name or practice, or on a star until it becomes a pane.
- A record opens for just the teachers and that child's parents. Its panes, stars and reports agree with what's saved. Asking for another family's child doesn't tell whether there is one.
- The teacher's line has just the children in the class who have panes to fill, from whoever has gone longest without being heard.
- The large window is sent the last verse that filled a pane in the time that it asks about, and how many did. Earning a star changes neither. That the time is today, and that a new confirmation always sorts last, are only tested.

The server checks on every change that a reference isn't listed twice in a term, and that only a teacher sets someone else's name. Those two aren't proved.

**What a screen shows is only tested,** including that the large window names nobody and that the panes light in a fixed order. So are the mail, the count of Sundays left, that parents are refused the teacher's screens, and that no other reply tells a family about another child. The tests also cover older data, people acting at once, lost replies, crashes and failing disks, and compare the whole server with a plain diary of a class.

To check it all, run `stet prove --thorough` and then `stet test --thorough --scripts`. Some of the tests need Chromium.

## Limits
- **The window's totals are exact, so a family may work something out from them.** When a child leaves, the window loses just their unfilled panes, which tells every family how many they had filled. A larger share lights a pane for each star that it converts, which shows that someone had stars, and in a small class whose. In a class of two, each family can always tell how many panes the other has filled.
- **The totals can also give away a child's own share.** A family that knows the term's share and the size of the class can tell how many panes fewer the window has. Each change to a child's share moves the total by just that much, and a change to the term's shows how many children follow it. A child who joins adds just their share, which tells it to anyone who knows who joined. In a class of two, each family can always tell the other's share. A suggested share comes from the panes that a child has filled, so taking one can give those away too.
- **Anyone who can see the classroom's screen sees the verse and today's count,** though only a teacher is sent them. It names nobody and leaves out stars, but someone who hears a verse confirmed and sees nothing change can still guess why. A star from today that becomes a pane is shown then. Like the panes, both are behind while that screen is offline.
- **The large window may cut short a verse of over 600 characters or 16 lines,** and ends it with "…". Up to that limit a verse shows whole at 1024 by 768, 1280 by 720 and 1920 by 1080, in capitals too.
- **"May not finish" assumes one verse each Sunday, with none missed.** It knows nothing of holidays or absences, of a child who says two verses at once, or of whether enough verses are listed. A Sunday counts until it's over, even for a child who has already been heard that day.
- **The teacher's list decides what a verse is.** References go by spelling, so "Ps 23:1", "Psalm 23:1" and "Psalm 23:1-2" are three verses, and each can fill a pane. Each term counts afresh, so a verse that's listed again in a later term counts again.
- **A mistyped reference can't be corrected while it's confirmed** for any child, even one who has left. Take those confirmations back first, which for a child who has left means bringing them back. Its words and its Sunday can still be corrected, and it can be retyped as the same reference, such as "JOHN 11.35" for "John 11:35".
- **A report follows its entry in the list.** If a teacher rewrites a verse as another, the child is shown as having practiced the new one.
- **A "Not yet" can't be taken back.** Given to the wrong child, it clears their family's report, costs them their turn, and shows that family the teacher's words. Another "Not yet" replaces the words.
- **Marking the last children as left completes the window,** which then says "We filled our window together!" if any pane is lit. Finish the term first.
- **Inviting someone again on People replaces their role,** with no warning.
- **A teacher isn't told when an invitation can't arrive or be used.** If the mail relay refuses it, only the server's log says so. Disabling an invited account ends its link, and enabling it mails no other, so add or invite them again.
- **The practice game doesn't suit every script or display.** It shows Arabic and Hebrew with the words in reverse order, its "Easy" round has no gaps for Chinese, and in high-contrast mode it hides nothing.
- **A damaged data file may lose changes quietly.** A journal that's been cut short opens with what's left, and warns only in the log.

## Finding your way
- src/ is the server. Start with the data in state.stet and its rules in rule_list.stet, and then read shares.stet, confirmations.stet and access.stet. The files with "facts" in their names, and privacy.stet, are only for proofs. Most of the others export what the screens call, and each function's claims say all that's proved of it.
- To write a test, start with src/helpers.tests.
- site/src/ is the page, and site/src/glass/ draws the window. The page works out who may not finish, with share/finishing.stet, since only it knows the reader's date.
- The page uses Stet's data table, dialogs, toasts, tabs, menus and combobox. It leaves out extra/sortable, since verses go in the order of their Sundays. The lines of children, "May not finish" and the list of accounts aren't data tables, since the children mustn't be re-sorted and none of them has columns.

## Putting it online
Stet's pages are experimental.

For a hosting service, run `stet release --verify --target x86_64-linux-gnu` and then `stet deploy docker`, which adds a Dockerfile and out/backup. Ship everything in out/, and give it these settings. `stet doc DEPLOY BACKUPS` has the rest.
- HOST=0.0.0.0 serves other machines, and PORT is 8080 by default. HOSTS lists the names that people call it by, separated by commas, such as notes.example.com or a router's nas.lan or nas.fritz.box. The server refuses any other, apart from an address or a local name such as localhost.
- STET_BEHIND_PROXY=https says that a proxy in front of it handles TLS. With no proxy, as on a local network, set it to `none`. Passwords and cookies then travel unencrypted.
- DATA is the folder that it saves in, which has to be on a disk that lasts. After the first start, set DATA_THERE=1, so that it won't start empty if that disk is missing. Back it up with `out/backup --from FOLDER --to NEW_FOLDER`, and never with cp.
- ADMIN_EMAIL and ADMIN_PASSWORD add an admin. Use an address that's yours, since its mail can reset the password. If no admin can sign in, a new address adds another.
- SMTP is the mail relay's HOST:PORT, and SMTP_LOGIN is user:password@HOST if it needs a login. MAIL_FROM is the sender's address, and SITE_URL is where a mail's links lead.
