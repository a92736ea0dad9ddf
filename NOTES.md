# Notes

## Open questions
None.

## Rules that must always hold
A *try* is a hearing that ended in "Not yet".

1. Each confirmed verse counts once for a child. While a confirmation stands, it's of the reference that the child said, its verse stays listed, and that reference can't count for them again in that term. One that was taken back is never shown or counted.
2. Every child's share is at least 1 and at most the term's. They fill no more panes than that, and each further verse earns a star. While they're in the class, the whole of it is kept for them.
3. Setting or clearing a child's share never lowers the number of lit panes, and changes nothing of any other child.
4. The window fills in a fixed order, whoever says a verse.
5. No window names a child, or tells of their stars, practice or share, and earning a star changes nothing on one. That holds for the large window however it's reached, and however soon. No family is told whose share differs, beyond what the totals give away.
6. A finished term doesn't change unless a teacher reopens it, and only one term is open at a time.
7. Removing a verse, or deleting a child, erases nothing about any other.
8. A disabled account gains no link to a child. Disabling or enabling an account, or changing its role, changes no link, report, try, confirmation or place.
9. Both ways of adding a parent, by "Link" and by email, mail the same people.
10. Every link in the header opens its screen, for everyone who is shown it.
11. Nobody is sent or may do more than this table allows. Someone who has joined, but whom no teacher has linked to a child, sees nothing of the class.

| | Parent | Teacher | Admin |
|-|-|-|-|
| See the windows | yes | yes | yes |
| Open a child's record | their own | all | all |
| Report practice, which fills nothing | their own | their own | their own |
| See who to hear next and who may not finish | | yes | yes |
| Confirm a verse, say "Not yet", or take a confirmation back | | yes | yes |
| See the verse that was just said, and today's count | | yes | yes |
| Change the term, its verses, the class, shares and who is whose parent, and invite parents | | yes | yes |
| Make someone a teacher or an admin, or demote or disable another admin | | | yes |

## Other rules that a user would notice
"Today", "this week" and the Sundays left go by the reader's own calendar. A screen that's left open catches up with a new date within ten minutes.

### Shares
- A term's share is from 1 to 52 panes. If it's more than the verses listed, the teacher is told how many more to list.
- A child's panes are always the verses that were confirmed first, whatever the server's clock said, though dates and the teacher's lines go by that clock. So a take-back or a larger share turns stars into panes, and a smaller share for the term turns panes into stars, even for a child who has left.
- A child's own share can be set when adding them or on their record, but not while they're marked as left. One above the term's is refused. So is one below the panes that they've filled by then, and the refusal says how many that is. A refused share adds no child.
- A child has the smaller of their own share and the term's. Their own number is remembered as the term's falls and rises, even if the two were equal, and through leaving and coming back. The next term starts without it.
- The class table shows who has a share of their own. Their family sees only their total, with nothing that calls it smaller or special.
- Adding a child or changing a share recuts the window. The order for each number of panes is fixed.

### Terms and verses
- A term may have a last day, of any date. It finishes nothing, and a new term doesn't inherit it. A date field takes a year before 1000 to be half typed, and asks for it in full.
- While an open term has a last day, the teacher's Today screen counts the Sundays from today through that day. "May not finish" lists, in the line's order, each child with more panes to fill than that, and is hidden when empty.
- Each entry there suggests the panes filled plus the Sundays left, and at least 1, unless that wouldn't lower the share. One press sets the number shown, unless someone else has changed that child's own share since the screen was drawn.
- A verse's Sunday only orders the list and marks this week's verse. Any verse of the open term can be reported, confirmed or corrected, and a corrected one stays confirmed.
- A term that an earlier release saved may list one reference twice. A child who has either confirmed can't have the other confirmed, and one who already had both keeps both.

### Hearing
- A teacher can confirm a verse that nobody has reported, and may confirm their own child's.
- The line looks only at this term. Children who haven't been heard come first, in the order that they were added, and a report doesn't move a child up. Those whose share is full, and who have practiced another verse, wait in a second line in the same order.
- A try counts as a hearing, even once its verse is removed. It clears the family's report, and they can report again. Removing a verse clears its reports too.
- Taking back a confirmation brings back the report, and it no longer counts as a hearing.
- A record lists the verses still to learn before those that are confirmed. For a teacher, practiced ones come first.

### The large window
- Its verse and count are of the open term alone, and include the panes of a child who has left. The last verse is the one that was saved last. With no pane today, or on paper, it shows neither.
- On a screen that's wider than it's tall, the verse is beside the window and nothing scrolls. The words are as large as they fit, up to the size of a short verse. On any other screen, the whole verse is below the window.
- In place of a refusal or a warning from another screen, it says "There's a message for you. Go back to read it." It does say when it's waiting for the server, or is out of date.

### Children and parents
- A server holds one class. A child may have several parents, and a parent several children.
- Two children can't have the same name, even if one has left. Names and references are compared without regard to case, extra spaces, invisible characters or the kind of dash or apostrophe, and references without their other punctuation. Accents count.
- Children are added, deleted, marked as left or brought back only while a term is open. Those in the class go on to the next term. Only a child who has no confirmed verse and was in no finished term can be deleted.
- For a term that a child left, their record counts their panes and gives no total, as in "No panes filled" or "2 panes filled, and 1 star". Their parents can see it and the windows until a teacher unlinks them.
- Adding a parent who hasn't yet accepted an invitation mails them a new link, which ends the old one. "Link" doesn't rename them. If they were invited as a teacher or an admin, that invitation stands, and nothing is mailed.
- While the mail settings are missing or wrong, adding a parent by email is always refused. "Link" is refused only for a parent who would be mailed, whose old link stands.
- Adding a disabled account as a parent renames and mails nobody. A child's list of parents marks such an account "Disabled".
