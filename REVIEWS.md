# Reviews

## 2027-01-09, at e749d91
One small bug was found. No typing was lost and no record was wrong, outside the gaps that README.md names.

### What was tried
All of it went through a separate program that imports the package.
- 10,000 random conversations of 40 steps, against a model written for this review. They had eight screen sizes, fields and columns that wrap around the end, all four displays, odd Latin-1 text, refused replies and refreshes, and refreshes that cross a reply. Every outcome matched, as did each field's text, flag and display once a reply was answered, and where a message left the cursor. No `update` was longer than a repaint.
- Replies cut short at every byte, layouts at the limits of an Int, and all 191 characters against another copy of code page 037.
- 200,000 lines, 8,192 fields brightened at once, and one field of 16,383 cells. No reply took much over 0.1 s, and a turn is no slower with more lines.
- README.md's two whole programs, which print what they say.

### Bug: a hidden value is shown if an unasked refresh crosses Clear
- **Input.** Take TICKET.md's pick list, with the protected column `left` laid out as hidden, as for a blind count. Show the order, and press Clear. Before the host reads that reply, it sends an unasked refresh that sets line 2's `left` to 357, and the station receives it.
- **Right answer.** The operator never sees 357. The field is hidden, and README.md lets an unasked refresh cross a reply.
- **What it did.** Row 3 of `screen.text()` reads `357`, on a screen that's otherwise blank. It stays until the host answers Clear. A hidden protected field outside a table does the same.

### For the owner to decide
README.md or NOTES.md allows each of these. Each was seen on TICKET.md's pick list.
1. **Since brightening, a dropped field isn't put right by pressing Enter again.** Type 600 and press Enter, then correct it to 012 and press Enter, but give the host only that reply's first three bytes. It's accepted with 10, which can't be helped. But the screen still reads 012, and the next Enter is accepted with 10 too. Showing another order with 10 in that line also leaves 012 on the screen. If the field wasn't bright, the second Enter gives 12. Nothing tells the operator to type it again. This needs a link that loses bytes, which you've ruled out. Is that still enough?
2. **A half-finished list can't be saved.** Show seven lines with nothing picked, type 011 and press PF8. The session has the 11, but the program can't read any line until every required field on every page is filled in. So it's lost if the operator takes another job, or the session has to be started again. README.md's advice, to ask for Enter or a PF key first, only gets a rejection. Should a program be able to read the lines that a turn kept?
3. **An unasked refresh with a focus sends the rest of the typing to another line.** Type 1 in line 1's `picked`, refresh with the focus on line 3's, and type 2. The 2 goes into line 3, and the record is accepted. README.md's limits on an unasked refresh don't mention this. Should such a focus be refused?
4. **An unasked refresh can rename a line whose count is on its way.** Type 77 for P1 and press Enter. Before that's read, refresh line 1's `part` to ZZ. It's accepted as 77 of ZZ. README.md warns of this, but nothing stops it. Is a warning enough?
5. **A gap in a number is closed up.** In a blank `picked`, type 1, press Right and type 2. The screen reads `1 2`, and it's accepted as 12. The host can't tell, since a station leaves out nulls. Should blank numeric fields be drawn with spaces, so that this is rejected?
