# Notes

## Open questions
None.

## Rules that must always hold

### The window
1. Each confirmed verse counts once for a child. While a confirmation stands, it's of the reference that the child said, and that reference can't count for them again in that term.
2. Every child's share is at least 1 and at most the term's, and they fill no more panes than that share. Each verse after that earns a star.
3. Every child in the class has the whole of their share kept for them, which nobody else can fill.
4. The window carries no names, and doesn't show stars or practice.
5. The window fills in a fixed order, whoever says a verse.
6. A finished term doesn't change unless a teacher reopens it, and only one term is open at a time.
7. Removing a verse, or deleting a child, erases nothing about any other.
8. Setting or clearing a child's share never lowers the number of lit panes, and changes nothing of any other child.

### Who may see and do what
9. A parent can open only their own child's record.
10. Only a child's own parent can report a verse as practiced. A report fills nothing.
11. Only a teacher can confirm a verse, or take a confirmation back.
12. Only a teacher can change the term, its verses, the class, a child's share, or who is whose parent.
13. Someone who has joined, but whom no teacher has linked to a child, sees nothing of the class.
14. A disabled account gains no link to a child.
15. Disabling or enabling an account, or changing its role, changes nothing of the class: no link, report, try, confirmation or place.
16. No family is told whose share differs, beyond what the window's totals give away.

### The large window, and the verse that was just said
17. A confirmation that was taken back is never shown or counted.
18. Only a teacher is sent the verse that was just said, and the count of verses said today.
19. The large window never names a child, or tells of their star or share, however it's reached and however soon.
20. Earning a star changes nothing on the large window.

### Getting in and around
21. Every link in the header opens its screen, for everyone who is shown it.
22. Both ways of adding a parent, by "Link" and by email, mail the same people.

| | Newcomer | Parent | Teacher | Admin |
|-|-|-|-|-|
| See the windows | | yes | yes | yes |
| Open a child's record | | their own | all | all |
| Report practice | | their own | their own | their own |
| See who to hear next and who may not finish, and confirm verses | | | yes | yes |
| See the verse that was just said, and today's count | | | yes | yes |
| Run the term and the class, set shares, and invite parents | | | yes | yes |
| Make someone a teacher or an admin | | | | yes |

## Other rules that a user would notice
- A server holds one class. A child may have several parents, and a parent several children.
- A term's share is from 1 to 52 panes. It may be more than the verses listed so far, and the teacher is then told how many more to list.
- The term's share may change during the term. A child's first verses are always their panes, so a larger share turns stars into panes, and a smaller one turns panes into stars.
- A teacher can give a child a share of their own, from 1 up to the term's, when adding them or on their record, and can change or clear it. A child without one follows the term's. A refused share for a new child adds no child.
- A share below the panes that the child has filled by the time it's saved is refused, and the refusal says how many that is. Stars don't count toward it.
- A child with a share of their own has the smaller of that and the term's. Their own number is remembered, and applies again if the term's rises, even if it equaled the term's when it was set.
- A child's own share can't be set or cleared while they're marked as left, and lasts through leaving and coming back. It belongs to one term: a finished term keeps it, and the next starts without it.
- The class table shows who has a share of their own. Their family sees only their total, with nothing that calls it smaller or special.
- A term may have a last day, of any date. It finishes nothing, and a new term doesn't inherit it. Like every date field, its field takes a year before 1000 to be half typed, and asks for it in full.
- The Sundays left are those from today through the last day, counting both, by the reader's own calendar. The teacher's Today screen counts them while the term is open and has a last day. A tab that's left open catches up with a new date within ten minutes.
- "May not finish" then lists, in the line's order, each child in the class who has more panes to fill than there are Sundays left. It's hidden when empty.
- Each entry suggests the panes filled plus the Sundays left, and at least 1, unless that wouldn't lower the share. One press sets the number shown. It's refused if someone else has changed that child's own share since the screen was drawn.
- A teacher's large window of the open term also shows the last of today's confirmations that fill a pane now, as its verse is now listed, and how many of those there are. With none, or on paper, it shows neither. Today is by the reader's own calendar, and a screen that's left on catches up with a new date within ten minutes.
- A star that a take-back or a change of share turns into a pane then counts, in the order in which it was confirmed, and a pane that turns into a star stops counting. A pane of a child who has left still counts. The count has only that term's, even if another finished earlier in the day. The server's clock says which day a confirmation is from, but the last is the one that was saved last, whatever the clock said.
- News such as "Eve earned a star!" isn't shown on the large window. In place of a refusal or a warning from another screen, it says "There's a message for you. Go back to read it." It still says when it's waiting for the server, or is out of date.
- On a screen that's wider than it's tall, the verse is beside the window and nothing scrolls. On any other, the whole verse is below the window.
- Beside the window, the words are set as large as they fit, up to the size of a short verse. At 1024 by 768, 1280 by 720 and 1920 by 1080, up to 600 characters in up to 16 lines show whole, however small that makes them. Longer words that would be too small to read are cut short.
- When a child leaves, the panes that they filled stay lit. The rest come out of the window, so that the class can still finish it.
- Adding a child or changing a share recuts the window into a new number of panes. The order for each number is fixed.
- A verse's Sunday only orders the list and marks this week's verse, by the reader's own calendar. Any verse can be reported or confirmed while the term is open.
- A teacher can confirm a verse that nobody has reported, and may confirm their own child's.
- A teacher can correct a verse at any time in the term, and what's been confirmed stays confirmed. While any child has it confirmed, even one who has left, it can't be removed, and its reference can only be retyped as the same reference. An edit that changes it to another is refused whole.
- A term that an earlier release saved may list one reference twice. A child who has either confirmed can't have the other confirmed, and one who already had both keeps both.
- The line looks only at this term, and a try that didn't succeed counts as a hearing. Children who haven't been heard come first, in the order that they were added, and reporting practice doesn't move a child up.
- Children whose share is full, and who have practiced another verse, wait in a second line for a star. It goes in the same order.
- Removing a verse clears its reports, but a try at it still counts as a hearing.
- A child's panes go by the order in which their verses were confirmed, whatever the server's clock said. The dates that are shown, and the teacher's lines, go by that clock.
- "Not yet" clears the family's report, and they can report again. Taking back a confirmation brings back the report, and no longer counts as a hearing.
- A record lists the verses still to learn before those that are confirmed. For a teacher, practiced ones come first.
- Two children can't have the same name, even if one has left. Names and references are compared without regard to case, extra spaces, invisible characters or the kind of dash or apostrophe, and references without their other punctuation. Accents count.
- Adding a parent who hasn't yet accepted an invitation mails them a new link, which ends the old one, whether or not that has run out. "Link" leaves their name as it is. If they were invited as a teacher or an admin, that invitation stands, and nothing is mailed.
- While the server's mail settings are missing or wrong, "Link" is refused for a parent who would be mailed, and their old link stands. It still works for anyone else.
- A disabled account can't be added as a parent until it's enabled, whether or not it has accepted its invitation. Nothing is renamed or mailed. Its earlier links stay, and the child's list of parents marks it "Disabled".
- Children are added, marked as left or brought back only while a term is open. Those in the class go on to the next term.
- A child can be deleted only if they have no confirmed verse and were in no finished term.
- For a term that a child left, their record counts their panes and gives no total: "No panes filled", "1 pane filled" or "2 panes filled", and then any stars.
- The parents of a child who has left can still see the windows and that child's record, until a teacher unlinks them.
- Any admin can demote or disable any other admin.
