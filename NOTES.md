# Notes

## Rules that must always hold
1. Typing never changes a protected cell or an attribute.
2. Applying an update to the old screen gives exactly the new screen.
3. Whatever I change is sent back, and nothing else is. A field that I erased comes back empty, and one that I didn't touch keeps its earlier value.
4. A record that's accepted passes every field's check, and no reply can change a protected field.
5. A damaged message or reply is refused whole. It changes no cell, turns no page and crashes nothing. This covers only damage that can be noticed: bytes that no station or host could have sent, or a reply that lacks a field that the host knows I changed. A whole reply from the form that's showing is never refused.
6. While I may be typing, or my reply is unread, a session never replaces the record or moves my cursor.
7. A refresh never brings back a value that a later accepted record replaced.
8. Every rule for fields and records holds for each line too, whether or not it's on the screen. What I type on a line stays with that line, so turning pages never loses it or gives it to another.
9. Just after a refresh answers a rejection, the brightened fields are exactly those on the screen that it names, apart from hidden ones. Once an accepted record is answered, every field has the display that the layout gave it.
10. A session never shows me a hidden value. The one limit is in README.md: if a session is kept after a restart, what I type on the blank screen, or push out of a hidden field there with Insert, may show.

## Other rules

### Messages
- `show` stays short: after a reply with fields, it only rewrites those and what has changed.
- An update is short, and never longer than a repaint, but it isn't always the shortest possible.
- A message that writes a hidden field writes its attribute too, which takes up to five more bytes. Scraps of visible values may still appear on a screen that was blanked by a restart, or by a Clear that hasn't been read.
- A screen has one size. A 24x80 one is repainted by Erase/Write and any other by Erase/Write Alternate, and the terminal treats the two alike.
- Every message that the package builds unlocks the keyboard, except a `refresh` that answers no reply. That one may cross a reply on the link, whose keyboard has to stay locked until it's read.
- A `show` or a focus that's out of turn is refused as that, even if it has a bad value too. A line with no column counts as a focus. A `refresh` that's a session's first message takes the turn, as one that answers a reply does.
- A repaint or a turn draws the earlier values as `show` would, with each protected field's latest and no field flagged. So a count that was accepted as `048` then reads 48, and typing that wasn't accepted or kept by a turn is gone. Until then, typing stays as it was typed, and its fields come back in every reply.

### The keyboard
- The modified flag isn't part of the attribute, which is a field's protection, numeric lock and display.
- Clear isn't typing. It blanks the whole screen, attributes too, and asks the host to draw it again.
- Erase Input flags each input field that had something in it.
- Cells between fields are protected. When an input field is full, the cursor skips to the next one, even in another line, and any further typing goes there.
- Typing replaces only the cells that it passes over, even in a hidden field, which keeps the rest of its characters.
- A numeric field takes digits, `-` and `.` from the keyboard, but only a whole number is accepted.
- Insert and Delete move the rest of the field, across rows. An insert needs a null at or after the cursor, so spaces leave no room.
- A refused key changes nothing, and doesn't lock the keyboard.
- A screen with no attributes is edited as one field, which doesn't wrap.

### Values and replies
- A field or a label may wrap around the end of the screen.
- Values are shown from the left. One that doesn't fit is refused, and is never cut.
- A numeric field may be too narrow for some of its range. If no number in it fits, counting the minus sign, the layout is refused, even for an optional or protected field.
- An input field may be shown with a value that's missing or out of range, but that isn't accepted back, even untouched. A protected field can't be shown with one.
- A name that isn't one of the form's fields is refused, in a record or as the focus.
- A station leaves the nulls out of a returned field, so `1`, a null and `2` read as 12. Spaces at the end are dropped too, even in a hidden field, so a field of spaces is empty. So is one of no-break spaces, though those are kept after other text.
- A reply is also refused if it has a control code in a field, or text that's in no field. The codes of the Dup and Field Mark keys only count as the operator's mistake. A field that's left out is only given as the reason if no other applies.
- A refused reply changes no earlier value, and nor does a rejected one, unless it turns the page.

### Bright fields
- Fields stay bright during typing, after a PA key and through an unasked `refresh`. A `show`, a repaint and the answer to `:turned` draw every field as it was laid out.
- If a rejection turns the page, the fields that it names there are brightened. Those on other pages aren't, even when the operator turns to them. A blank field is brightened too, though that only shows once it's typed in.
- Brightening a field, or putting it back, changes neither its typing nor whether it's sent back.
- A selectable field is brightened like a normal one, and one that was laid out bright looks the same as ever.
- If damage that isn't noticed drops a field from a reply, and the answer changes that field's display, its typing stays on the screen but isn't sent again until it's retyped.
- If several replies are read before an answer, only the last one's problems are brightened.

### Tables
- A table needs a row and a column, and a column can't share its name with a field or another column. Without a table, PF7 and PF8 are like any other PF key.
- `show` opens at the focus's page, or else at page 1. Lines fill the pages in order, and no lines make one empty page. `render` and `read` take a table to have no lines.
- If a field that came back is wrong, PF7 or PF8 is rejected, and the page and the typing stay. Otherwise it's `:turned`, even at either end, and the heading's typing is kept too. `page()` is the new page at once, and the answering `refresh` draws it. PA keys and repaints don't change the page.
- An accepted list has all of its lines in order, each with every column. A rejection lists the problems on the screen first, and within that the heading, then lines in order, each in its columns' order. If none is on the screen, the typing is kept as it is by a turn.
- A `refresh` is refused if its focus is on another page, or it names a line that doesn't exist.
- The table's first input field is the leftmost of its first row, in whatever order the columns are listed. Only the answer to a turn puts the cursor there by default, if the page has one. `show` and a repaint put it in the form's first, which is never on a row past the last line.
- `show` and `refresh` check the heading, then the lines, and then the focus.
- Lines are refused for a form with no table. So is a focus on a column with no line, and one on a line with no column.
- A turn leaves a value that didn't come back as it was, even if it's out of range. Finishing then rejects it.
- A reply with fields is refused whole if it's read between a turn and its answer. The keyboard is locked then, and the station still has the last page.
- A row past the last line is blank and protected, and has the normal display whatever its columns have. A reply that has a field there is refused. Its hidden columns are erased whole, even if the host takes them to be blank.
