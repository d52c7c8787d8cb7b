# Notes

## Rules that must always hold
1. Typing never changes a protected cell or an attribute.
2. Applying an update to the old screen gives exactly the new screen.
3. Whatever I change is sent back, and nothing else is. A field that I erased comes back empty, and one that I didn't touch keeps its earlier value.
4. A record that's accepted passes every field's check, and no reply can change a protected field.
5. A damaged message or reply is refused whole. It changes no cell, turns no page and crashes nothing. This covers only damage that can be noticed: bytes that no station or host could have sent, or a reply that lacks a field that the host knows I changed. A whole reply from the form that's showing is never refused.
6. While I may be typing, or my reply is unread, a session never replaces the record or moves my cursor.
7. A refresh never brings back a value that a later accepted record replaced.
8. Every rule for fields and records holds for each line too, whether or not it's on the screen. What I type on a line stays with that line, so turning pages never loses it or gives it to another.
9. Just after a refresh answers a rejection, the brightened fields are exactly those on the screen that it names, apart from hidden ones. Once an accepted record is answered, every field has the display that the layout gave it.
10. A session never shows me a hidden value. The one limit is in README.md: if a session is kept after a restart, what I type on the blank screen, or push out of a hidden field there with Insert, may show.

## Other rules

### Messages
- There's no checksum, and `show` stays short: after a reply with fields, it only rewrites those and what has changed.
- An update is short, and never longer than a repaint, but it isn't always the shortest possible.
- A screen has one size. A 24x80 one is repainted by Erase/Write and any other by Erase/Write Alternate, and the terminal treats the two alike.
- Every message that the package builds unlocks the keyboard, except a `refresh` that answers no reply. That one may cross a reply on the link, whose keyboard has to stay locked until it's read.
- A `show` or a focus that's out of turn is refused as that, even if it has a bad value too. A line with no column counts as a focus. A `refresh` that's a session's first message takes the turn, as one that answers a reply does.
- A repaint or a turn draws the earlier values as `show` would, so a count that was accepted as `048` then reads 48, and typing that wasn't accepted or kept by a turn is gone. Until then, typing stays as it was typed.

### The keyboard
- The modified flag isn't part of the attribute, which is a field's protection, numeric lock and display.
- Clear isn't typing. It blanks the whole screen, attributes too, and asks the host to draw it again.
- Cells between fields are protected. When an input field is full, the cursor skips to the next one, even in another line, and any further typing goes there.
- Typing replaces only the cells that it passes over, even in a hidden field, which keeps the rest of its characters.
- A numeric field takes digits, `-` and `.` from the keyboard, but only a whole number is accepted.
- Insert and Delete move the rest of the field, across rows. An insert needs a null at or after the cursor, so spaces leave no room.
- A refused key doesn't lock the keyboard.
- A screen with no attributes is edited as one field, which doesn't wrap.

### Values and replies
- Values are shown from the left. One that doesn't fit is refused, and is never cut.
- A numeric field may be too narrow for some of its range. If no number in it fits, the layout is refused, even for an optional or protected field.
- An input field may be shown with a value that's missing or out of range, but that isn't accepted back, even untouched. A protected field can't be shown with one.
- A name that isn't one of the form's fields is refused, in a record or as the focus.
- A station leaves the nulls out of a returned field, so `1`, a null and `2` read as 12. Spaces at the end are dropped too, even in a hidden field, so a field of spaces is empty. So is one of no-break spaces, though those are kept after other text.
- A field that's left out of a reply is only given as the reason for refusing it if no other applies. The codes of the Dup and Field Mark keys only count as the operator's mistake.

### Bright fields
- Brightening a field, or putting it back, changes neither its typing nor whether it's sent back.
- A selectable field is brightened like a normal one, and one that was laid out bright looks the same as ever.
- If several replies are read before an answer, only the last one's problems are brightened.

### Tables
- The table's first input field is the leftmost of its first row, in whatever order the columns are listed. Only the answer to a turn puts the cursor there by default. `show` and a repaint put it in the form's first, which is never on a row past the last line.
- `show` checks the heading, then the lines in order, and then the focus.
- Lines are refused for a form with no table. So is a focus on a column with no line, and one on a line with no column.
- A turn leaves a value that didn't come back as it was, even if it's out of range. Finishing then rejects it.
- A reply with fields is refused whole if it's read between a turn and its answer. The keyboard is locked then, and the station still has the last page.
- A row past the last line has the normal display, whatever its columns have. Its hidden columns are erased whole, even if the host takes them to be blank.
