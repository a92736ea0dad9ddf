# Reviews

## 2027-01-09, at f0c5206
I read the server and the page, and then used the built server in Chromium as a teacher and as a parent, at five sizes from a phone to 1920 by 1080. I tried double presses, real verses and markup as verses, a parent asking for what isn't theirs, a restart, and 60 children with 12 terms and 3,120 panes, where the main screens each drew within a second. In scenes I tried dialogs that another teacher had made stale, a classroom screen through a crash and a day offline, a day that has no midnight (Havana), joining while invited, and the suggested share around the last Sunday. I found no lost data, no wrong count of panes or stars, and no way to open another family's record.

### Bugs
1. **The large window can show a child's name, and that they earned a star.**
   - *Input:* Eve's share is full. On her record, a teacher confirms another verse, presses "Who's next?" and then "Show it large", within five seconds. That's the natural way to show the class its window from one laptop.
   - *Right answer:* no name and no star. SPEC.md says that the shared window carries no names and that a star is private, as does rule 4 in NOTES.md.
   - *What it did:* the classroom's screen had "Eve earned a star!" in its corner, until five seconds after the confirmation. For a pane it had "Eve filled a pane!", beside the pane that had just lit.
2. **"Today" in the header does nothing, for anyone.**
   - *Input:* sign in as a teacher or a parent, go to another screen such as Windows, and press "Today".
   - *Right answer:* the Today screen opens, as the other links in the header open theirs. It has the teacher's line of children, and a parent's verses.
   - *What it did:* the screen stayed as it was, with no message. In a test's browser the press panics with "this link has data that doesn't fit in its address, such as an empty part of its path". "Our Window" is a way around it.
3. **A verse of ordinary length can lose its end on the classroom's screen.** This is minor.
   - *Input:* list "AND BE YE KIND ONE TO ANOTHER, TENDERHEARTED, FORGIVING ONE ANOTHER, EVEN AS GOD FOR CHRIST'S SAKE HATH FORGIVEN YOU.", which is 117 characters. Confirm it, and open the large window at 1024 by 768.
   - *Right answer:* the whole verse. NOTES.md says that longer words are set smaller, and that only very long ones are cut short.
   - *What it did:* it used the largest size, and ended at "HATH FORGIV…". The verse fitted in lower case, and at 1280 by 720. Fonts differ, so the length at which this starts will too.

### For the owner to decide
I saw each of these. README.md or NOTES.md already allows for all but the last, but they could hurt someone.
- **One verse can count several times under different spellings.** "Psalm 23:1", "Psalms 23:1" and "Ps 23:1" were all listed with no warning, and gave Noah two panes and a star. "I John 4:8" and "1 John 4:8" are two verses as well.
- **The totals tell a family about other children.** In a class of two, raising the term's share from 2 to 5 took Ann's window from 2 lit to 3, which told her that Noah had a star. Adding Ruth with a share of 1 added one pane, which gave away her share. When Noah left, the window lost two panes, which gave away that he'd filled three.
- **The classroom's screen gives away a star** when the count of verses rises and no pane lights. The room has just heard who said it. This is the open question in NOTES.md.
- **A suggested share can be out of reach.** On the last Sunday, Eve has 1 of 4 panes and is offered a share of 2. Once she's been heard and has 2, she's offered 3, though she has had her last turn. A teacher who takes that leaves the window a pane short.
- **A family that has left goes on seeing the class.** After Eve left, Ann was sent the next term's window, and would be until she's unlinked.
- **An offline screen keeps a verse that was taken back,** with its count, until it's online again. It does say that it couldn't be brought up to date.
- **A psalm that's typed in lines is cut after 12 of them.** Psalm 100:1-4, in 13 lines and 364 characters, lost "and bless his name." at 1280 by 720, with room to spare.
- **A report follows its verse when the verse is replaced.** Ann reported Psalm 23:1, and a teacher rewrote that entry as Romans 8:28, with other words. Today then said that Eve had "Practiced Romans 8:28", which nobody had reported.
