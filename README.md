# A Window We All Fill

A Sunday school class fills one stained glass window by learning memory verses. A share of its panes is kept for every child, so nobody can race ahead, and each extra verse earns a private star.

- **A teacher** starts a term, picks its picture, lists its verses, and adds the children and their parents. On Sunday they see who still has panes to fill and has gone longest without being heard, and confirm a verse or ask for more practice. They can give a child a share of their own, and once the term has a last day, they're warned of who may not finish.
- **A parent** sees the shared window and their own child's verses. They practice with a disappearing-words game, and report when a verse is ready.
- **The class** watches a pane light up on a full-screen window. When a teacher has it up, the last verse that filled a pane today is beside it to read aloud, with how many did. A star changes nothing there. Each term's window is kept in a gallery.

NOTES.md has the rules, and the choices that were made where the brief was silent.

## Limits
- **The window's totals are exact, so a family may work something out from them.** When a child leaves, the window loses just their unfilled panes, which tells every family how many they had filled. A larger share lights a pane for each star that it converts, which shows that someone had stars, and in a small class whose. In a class of two, each family can always tell how many panes the other has filled.
- **The totals can also give away a child's own share.** A family that knows the term's share and the size of the class can tell how many panes fewer the window has. Each change to a child's share moves the total by just that much, and a change to the term's shows how many children follow it. A child who joins adds just their share, which tells it to anyone who knows who joined. In a class of two, each family can always tell the other's share. A suggested share comes from the panes that a child has filled, so taking one can give those away too.
- **Anyone who can see the classroom's screen sees the verse and today's count,** though only a teacher is sent them. It names nobody and leaves out stars, but someone who hears a verse confirmed and sees nothing change can still guess why. A star from today that becomes a pane is shown then. Like the panes, both are behind while that screen is offline.
- **The large window may cut short a verse of over 600 characters or 16 lines,** and ends it with "…". Up to that limit a verse shows whole at 1024 by 768, 1280 by 720 and 1920 by 1080, in capitals too.
- **"May not finish" assumes one verse each Sunday, with none missed.** It knows nothing of holidays or absences, of a child who says two verses at once, or of whether enough verses are listed. A Sunday counts until it's over, even for a child who has already been heard that day.
- **The teacher's list decides what a verse is.** References go by spelling, so "Ps 23:1", "Psalm 23:1" and "Psalm 23:1-2" are three verses, and each can fill a pane. Each term counts afresh, so a verse that's listed again in a later term counts again.
- **A mistyped reference can't be corrected while it's confirmed** for any child, even one who has left. Take those confirmations back first, which for a child who has left means bringing them back. Its words and its Sunday can still be corrected, and it can be retyped as the same reference, such as "JOHN 11.35" for "John 11:35".
- **A report follows its entry in the list.** If a teacher rewrites a verse as another, the child is shown as having practiced the new one.
- **A "Not yet" can't be taken back.** Given to the wrong child, it clears their family's report, costs them their turn, and shows that family the teacher's words. Another "Not yet" replaces the words.
- **Marking the last children as left completes the window,** which then says "We filled our window together!" if any pane is lit. Finish the term first.
- **Inviting someone again on People replaces their role,** with no warning.
- **A teacher isn't told when an invitation can't arrive or be used.** If the mail relay refuses it, only the server's log says so. Disabling an invited account ends its link, and enabling it mails no other, so add or invite them again.
- **The practice game doesn't suit every script or display.** It shows Arabic and Hebrew with the words in reverse order, its "Easy" round has no gaps for Chinese, and in high-contrast mode it hides nothing.
- **A damaged data file may lose changes quietly.** A journal that's been cut short opens with what's left, and warns only in the log.

## Starting it
It needs Node 22.15 or later.

    ADMIN_EMAIL=you@example.com ADMIN_PASSWORD=a-long-password stet run --watch

Open http://127.0.0.1:8081, and sign in with those. That account is the first teacher, and can invite others. Mail is printed in the terminal. Parents can also join by themselves, and see nothing until a teacher links them to a child.

To check it, run `stet prove --thorough` and `stet test --thorough --scripts`.

## What's proved, and what's only tested
The proofs cover what the server saves and what it sends. **What a screen shows is only tested,** including that the classroom's screen has no names or stars on it. The proofs take on trust that Stet's store keeps and counts rows as it says, and that sign-in supplies the right user and role. They say nothing of a call that panics, which saves nothing.

A *try* is a hearing that ended in "Not yet". A child's *share* is the term's, or their own if that's smaller.

**Proved for every change to the saved data,** including any that's added later (src/state.stet). Each is also checked as the server runs.
- Only a teacher changes the terms, the verses, the class, a child's share and who is whose parent, or records what a child has said.
- A disabled account gains no link to a child. That an enabled one can be linked, and that a refusal renames and mails nobody, are only tested.
- Only a child's own parent reports practice. But if a teacher rewrites a verse as a different one, its reports and tries go with it.
- Nobody but the child's parent can clear a report, unless the child has had a try at that verse, or the verse or the child is removed.
- A child has each reference confirmed at most once in a term, and only while they're in the class. If an earlier release listed a reference twice, a child who already had both keeps both.
- While a confirmation stands, neither the verse nor the child can be removed from that term, and the verse's reference can only be retyped as the same reference. For this rule and the last, which spellings count as the same is only tested (src/reference.stet).
- A child's tries and their place in a term are erased only when that child is deleted. A deleted child leaves no place or parent's link behind.
- A child's own share is never set above the term's or below the panes that they've filled. It doesn't change while they're marked as left, or as they leave or come back. Lowering the term's share can still turn their panes into stars, even after they've left.
- Nothing in a finished term changes unless it's reopened, and no term but the latest is ever open. A child's name isn't part of a term, so a new one shows in their earlier records too.

**Proved of what people are sent.** In a record and in the teacher's lines, the children's names and the verses' references, words and Sundays are only tested.
- *The windows* (src/windows.stet). A teacher, or anyone who is linked to a child, is sent every term's, and anyone else is sent none. Each child lights a pane for each confirmed verse, up to their share. The rest of their share stays unlit for as long as they're in the class, whatever the others do. The window is complete when every child in the class has filled theirs, and not before.
- *A record* (src/records.stet). It opens only for a teacher or that child's parent, and always does for a term that the child was in. Its panes, stars and panes to fill agree with the confirmations and the child's share. It has each of the term's verses once, with the saved confirmation, report or try, and marks as many of them as panes as the child has filled. That those are the first that the child said, and which term opens by default, are only tested.
- *The teacher's lines* (src/roll.stet). One has just the children in the class who have panes to fill. The other has just those whose share is full and who have practiced another verse. Each child is there once. Those who haven't been heard this term come first, and the rest go by who has waited longest since a confirmation or a try.
- *The verse that was just said* (src/just_said.stet). The count is of the open term's confirmations that fill a pane, in the span of time that the page asks for, and never of one that was taken back. A child's panes are their first confirmations, up to their share as it is now. The verse is the last of those, as it's now listed. Both are sent whenever there is one, and neither is for a finished term. That the span is the reader's today, and that "first" and "last" mean as they were saved, are only tested.

**Proved of privacy** (src/privacy.stet). What the window's totals can give away is under Limits, above.
- The windows that are sent don't depend on any child's name, reports, tries or stars. A star does count once it becomes a pane, as when a share is raised.
- Earning a star changes neither the verse nor the count that's sent for the large window. That a new confirmation always comes after the child's earlier ones is only tested.
- A child's record doesn't depend on another child's name, reports, tries or own share. For the records on a parent's Today screen, that's only tested.
- Asking for another family's child gets the same refusal whether or not there is such a child.
- Only src/access.stet can unlock a child's name, a teacher's word to the family, or the date of a report or a hearing. A child's share, and which verses they've said, practiced or tried, aren't locked, so only tests would stop a new query from giving those away.

**Proved of single changes.** Only tests show that a valid edit, share, link or addition is accepted and saved as it was typed.
- Confirming, "Not yet", taking back, reporting and undoing a report each touch only that child's rows for that verse. They're accepted from a teacher, or the last two from the child's parent, just when:
  - the term is open, the child is in the class, and the verse is still as it was shown;
  - except to take it back, the child doesn't have the verse confirmed;
  - to confirm it, they don't have a second listing of it confirmed either.
- A confirmation is answered with "pane" just when the child had one to fill, and otherwise with "star".
- A verse of the open term can be removed just when no child has it confirmed, and takes only its own reports with it.
- While a term is open, a child can be deleted just when they have no confirmed verse and were in no finished term. That erases only their own rows.
- Setting or clearing a child's share changes only their place in the open term, and puts out no lit pane. Leaving and coming back change neither their share nor their panes. What a refusal says, and that a refused share adds no child, are only tested.
- A new term has a place for each child who was in the class at the end of the last, with no share of their own, and adds no others.
- Editing a term, a verse or a child's name, linking or unlinking a parent, and marking a child as left or back each change only that one saved row.
- Adding a verse or a child, inviting someone and withdrawing an invitation touch no report, try or confirmation. That a parent's invitation links the account with that address is only tested.
- Disabling or enabling an account, or changing its role, changes nothing of the class: no link, report, try, confirmation or place.

**Proved of a suggested share** (share/finishing.stet): it's the panes filled plus the Sundays left, and at least 1, and there is one just when that's less than the child's share. The Sundays are counted by a formula, and that this matches the calendar is only tested. So are which day is today, who is listed, and that a press sets the number shown (src/outlook.tests).

**Checked as the server runs, and not proved:**
- That only a teacher can set someone else's name.
- That the same reference can't be listed twice in a term.

**Only tested:**
- That a family learns nothing of another child from any other reply, such as the list of their own children's records, or from that child's confirmations or share, beyond the window's totals (src/secrets.tests). Limits, above, says what those totals can tell. That test can't try the call that sets a password from a mailed link, which has a scene in src/parents.tests.
- That a parent is refused the teacher's queries, including the verse that was just said and today's count, and that only an admin gives roles (src/access.tests).
- That the window is drawn with the right number of equal panes, and lights them in a fixed order from the sill upward.
- That both ways of adding a parent mail the same people, and that the new link ends the old one (src/parents.tests).
- That two children can't have the same name.
- That the whole server agrees with a plain diary of four children over several terms, with reports, own shares, rewritten verses, links, disabled accounts, changes of role, removals and crashes (src/model.tests).
- That data in which an earlier release listed a verse twice still opens, with the same panes and stars, no own shares and no last day (src/old_data.tests).
- That no message from another screen reaches the large window (src/large_window.tests), that a verse fits on it (src/said_today.tests, in Chromium), and that every link in the header opens its screen (src/header.tests).
- Every screen, and what happens with stale screens, people acting at once, lost replies and failing disks.

## Finding your way
- src/ is the server. Start with state.stet, which has the data and its rules, then shares.stet and access.stet. facts.stet, record_facts.stet, line_facts.stet, star_facts.stet and privacy.stet are only for proofs. The other files export what the screens call.
- site/src/ is the page, and site/src/glass/ draws the window. The page works out who may not finish, with share/finishing.stet, since only it knows the reader's date.
- The page uses Stet's data table, dialogs, toasts, tabs, menus and combobox. It leaves out extra/sortable, since verses go in the order of their Sundays. The lines of children, "May not finish" and the list of accounts aren't data tables, since the children mustn't be re-sorted and none of them has columns.

## Putting it online
Stet's pages are experimental.

For a hosting service, run `stet release --verify --target x86_64-linux-gnu` and then `stet deploy docker`, which adds a Dockerfile and out/backup. Ship everything in out/, and give it these settings. `stet doc DEPLOY BACKUPS` has the rest.
- HOST=0.0.0.0 serves other machines, and PORT is 8080 by default. HOSTS lists the names that people call it by, separated by commas, such as notes.example.com or a router's nas.lan or nas.fritz.box. The server refuses any other, apart from an address or a local name such as localhost.
- STET_BEHIND_PROXY=https says that a proxy in front of it handles TLS. With no proxy, as on a local network, set it to `none`. Passwords and cookies then travel unencrypted.
- DATA is the folder that it saves in, which has to be on a disk that lasts. After the first start, set DATA_THERE=1, so that it won't start empty if that disk is missing. Back it up with `out/backup --from FOLDER --to NEW_FOLDER`, and never with cp.
- ADMIN_EMAIL and ADMIN_PASSWORD add an admin. Use an address that's yours, since its mail can reset the password. If no admin can sign in, a new address adds another.
- SMTP is the mail relay's HOST:PORT, and SMTP_LOGIN is user:password@HOST if it needs a login. MAIL_FROM is the sender's address, and SITE_URL is where a mail's links lead.
