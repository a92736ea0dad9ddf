# Reviews

## 2027-01-09, at f0c5206
I read the server and the page, and then used the built server in Chromium as a teacher and as a parent, at five sizes from a phone to 1920 by 1080. I tried double presses, real verses and markup as verses, a parent asking for what isn't theirs, a restart, and 60 children with 12 terms and 3,120 panes, where the main screens each drew within a second. In scenes I tried dialogs that another teacher had made stale, a classroom screen through a crash and a day offline, a day that has no midnight (Havana), joining while invited, and the suggested share around the last Sunday. I found no lost data, no wrong count of panes or stars, and no way to open another family's record.

### Bugs
1. **The large window can show a child's name, and that they earned a star.**
   - *Input:* Eve's share is full. On her record, a teacher confirms another verse, presses "Who's next?" and then "Show it large", within five seconds. That's the natural way to show the class its window from one laptop.
   - *Right answer:* no name and no star. SPEC.md says that the shared window carries no names and that a star is private, as does rule 4 in NOTES.md.
   - *What it did:* the classroom's screen had "Eve earned a star!" in its corner, until five seconds after the confirmation. For a pane it had "Eve filled a pane!", beside the pane that had just lit.
2. **"Today" in the header does nothing, for anyone.**
   - *Input:* sign in as a teacher or a parent, go to another screen such as Windows, and press "Today".
   - *Right answer:* the Today screen opens, as the other links in the header open theirs. It has the teacher's line of children, and a parent's verses.
   - *What it did:* the screen stayed as it was, with no message. In a test's browser the press panics with "this link has data that doesn't fit in its address, such as an empty part of its path". "Our Window" is a way around it.
3. **A verse of ordinary length can lose its end on the classroom's screen.** This is minor.
   - *Input:* list "AND BE YE KIND ONE TO ANOTHER, TENDERHEARTED, FORGIVING ONE ANOTHER, EVEN AS GOD FOR CHRIST'S SAKE HATH FORGIVEN YOU.", which is 117 characters. Confirm it, and open the large window at 1024 by 768.
   - *Right answer:* the whole verse. NOTES.md says that longer words are set smaller, and that only very long ones are cut short.
   - *What it did:* it used the largest size, and ended at "HATH FORGIV…". The verse fitted in lower case, and at 1280 by 720. Fonts differ, so the length at which this starts will too.

### For the owner to decide
I saw each of these. README.md or NOTES.md already allows for all but the last, but they could hurt someone.
- **One verse can count several times under different spellings.** "Psalm 23:1", "Psalms 23:1" and "Ps 23:1" were all listed with no warning, and gave Noah two panes and a star. "I John 4:8" and "1 John 4:8" are two verses as well.
- **The totals tell a family about other children.** In a class of two, raising the term's share from 2 to 5 took Ann's window from 2 lit to 3, which told her that Noah had a star. Adding Ruth with a share of 1 added one pane, which gave away her share. When Noah left, the window lost two panes, which gave away that he'd filled three.
- **The classroom's screen gives away a star** when the count of verses rises and no pane lights. The room has just heard who said it. This is the open question in NOTES.md.
- **A suggested share can be out of reach.** On the last Sunday, Eve has 1 of 4 panes and is offered a share of 2. Once she's been heard and has 2, she's offered 3, though she has had her last turn. A teacher who takes that leaves the window a pane short.
- **A family that has left goes on seeing the class.** After Eve left, Ann was sent the next term's window, and would be until she's unlinked.
- **An offline screen keeps a verse that was taken back,** with its count, until it's online again. It does say that it couldn't be brought up to date.
- **A psalm that's typed in lines is cut after 12 of them.** Psalm 100:1-4, in 13 lines and 364 characters, lost "and bless his name." at 1280 by 720, with room to spare.
- **A report follows its verse when the verse is replaced.** Ann reported Psalm 23:1, and a teacher rewrote that entry as Romans 8:28, with other words. Today then said that Eve had "Practiced Romans 8:28", which nobody had reported.

## 2027-01-09, second review, at 5335f52
I looked where the first review didn't. The code hasn't changed since, so its three bugs stand, and aren't repeated here. On the built server, with Chromium and a real mail relay, I tried:
- **Mail and accounts:** joining, invitations, odd addresses, a relay that refuses, hangs or is down across a restart, a session that ends under an open screen, a parent unlinked with the record open, and two admins demoting each other at once.
- **Forms and screens:** half-typed dates, bad shares, two teachers editing one verse, long names at 360 wide, a class table of 112, dark and high-contrast modes, printing, verses in other scripts, and verses of up to 600 characters on the large window.
- **Saved data:** data and open tabs from the first release's own build, a kill while eight callers were confirming, a second server on the same folder, and a damaged journal. One that's cut in half opens with what's left, and warns of it in the log.

In scenes I tried an expired invitation, and a large window that was hidden for a week. I found no lost confirmation, no wrong count of panes or stars, and no way to open another family's record.

### Bugs
1. **Adding an invited parent from the list of accounts mails them nothing.**
   - *Input:* invite Bo as Eve's parent, and let the invitation's week run out. On Noah's record, press "Add a parent", choose Bo under "Someone who has an account", and press "Link".
   - *Right answer:* a new link. NOTES.md says "Adding a parent who hasn't yet accepted an invitation mails them a new link, which ends the old one", and doesn't limit that to one of the dialog's two forms.
   - *What it did:* Bo was listed as "Invited", with no warning, but no mail was sent. His old link was refused, and asking for a password reset sent nothing either, so he had no working link. That was in a scene. On the built server, with an invitation that hadn't expired, nothing was mailed and the old link still worked. Typing his address under "Or invite them by email" does mail him.
2. **The practice game shows a verse in Arabic or Hebrew backward.**
   - *Input:* list Psalm 23:1 with the words below. As a parent, press "Practice".

         الرب راعي فلا يعوزني شيء

   - *Right answer:* the words in their order, with the first on the right, as the verse's card has them. The game is for learning them by heart.
   - *What it did:* it put the first word on the left and the last on the right, so that the verse reads from its end, above "Read it aloud together". It did the same to Deuteronomy 6:4 in Hebrew.
3. **The practice game hides nothing in high-contrast mode.** This is minor.
   - *Input:* turn on forced colors, as Windows' contrast themes do. I used Chromium's emulation of that. Press "Practice" on Luke 1:37, and then "By heart".
   - *Right answer:* seven gaps. README.md calls it a disappearing-words game, and the round says "Tap a gap to peek."
   - *What it did:* all seven words could be read, each in a box.
4. **The game's "Easy" round has no gaps for a verse in Chinese.** This is minor too.
   - *Input:* list John 3:16 as "神爱世人，甚至将他的独生子赐给他们，叫一切信他的，不至灭亡，反得永生。" Press "Practice", and then "Easy".
   - *Right answer:* some of it is hidden, since the round says "Say it with the gaps."
   - *What it did:* it showed the whole verse.

### For the owner to decide
I saw each of these on the built server.
- **A "Not yet" for the wrong child can't be taken back,** though a confirmation can. One that was meant for Noah cleared Ann's report, put Eve at the back of the line, and showed Ann the teacher's words about Noah. A second "Not yet" replaces the words, but nothing gives Eve her turn back.
- **Marking the last children as left completes the window.** With 1 of 6 panes lit and both children marked as left, Today said "We filled our window together!" and "Every child has filled their panes." Neither had. It follows from the rule on leaving, and a teacher could meet it by marking a class that's moving up before finishing its term.
- **Inviting someone again on the People screen replaces their role, with no warning.** An invitation to teach that an admin sent again as "parent", the form's first choice, became a parent's. That screen has no other way to send a link again.
- **A teacher isn't told when an invitation can't arrive or can't be used.** Inviting an address that the relay refused outright succeeded, and only the server's log told of it. Disabling an invited parent and enabling them again ends their link, and mails no other.
