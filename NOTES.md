# Notes

## Open questions
- Should a message that writes a hidden input field write the attribute that ends it too? On a station that restarted, the field has no end, so typing or Insert there can leave characters beyond its cells. They'd show if, after a PA key, that row went past the last line or the next field's attribute was written. Ending the field would take up to ten more bytes in place of five, which seemed more than "a few".

## Rules that must always hold
1. Typing never changes a protected cell or an attribute.
2. Applying an update to the old screen gives exactly the new screen.
3. A field that I erased comes back empty, and one that I didn't touch keeps its earlier value.
4. Whatever I change is sent back, and nothing else is.
5. A record that's accepted passes every field's check, and no reply can change a protected field.
6. A damaged message or reply is refused whole. It changes no cell, and crashes nothing. This covers only damage that can be noticed, which leaves bytes that no station or host could have sent.
7. A session never replaces the record while I may be typing on it, or while my reply is unread.
8. A refresh never brings back a value that a later accepted record replaced.
9. What I type on a line stays with that line. Turning pages never loses it, and never gives it to another line.
10. Every rule for fields and records holds for each line too, whether or not it's on the screen.
11. Just after a rejection is answered by a refresh, the brightened fields are exactly those on the screen that it names, apart from hidden ones.
12. Once an accepted record is answered, every field has the display that the layout gave it.
13. A reply that lacks a field that the host knows I changed is never accepted, and never turns the page. A whole reply from the form that's showing is never refused.
14. A message that I didn't ask for never moves my cursor.
15. A session never shows me a hidden value.

## Other rules
- The link delivers each message and reply whole and in order. There's no checksum, and `show` stays short: after a reply with fields, it only rewrites those and what has changed.
- A station may send before its first message, so a program should start its session in answer to a key press. Rule 7 relies on that.
- The stream is the basic 3270's, in code page 037.
- Erase Input counts as erasing, and our stations flag the fields that it erases.
- The modified flag isn't part of the attribute, which is a field's protection, numeric lock and display.
- Clear isn't typing. It blanks the whole screen, attributes too, and asks the host to draw it again.
- An update is short, and never longer than a repaint, but it isn't always the shortest possible.
- A screen has one size. A 24x80 one is repainted by Erase/Write and any other by Erase/Write Alternate, and the terminal treats the two alike.
- Cells between fields are protected. When an input field is full, the cursor skips to the next one.
- A numeric field takes digits, `-` and `.` from the keyboard, but only a whole number is accepted.
- Insert and Delete move the rest of the field, across rows. An insert needs a null at or after the cursor, so spaces leave no room.
- A refused key doesn't lock the keyboard.
- A screen with no attributes is edited as one field, which doesn't wrap.
- Values are shown from the left. One that doesn't fit is refused, and is never cut.
- A numeric field may be too narrow for some of its range. If no number in it fits, the layout is refused, even for an optional or protected field.
- An input field may be shown with a value that's missing or out of range, but that isn't accepted back, even untouched. A protected field can't be shown with one.
- A station leaves the nulls out of a returned field, so `1`, a null and `2` read as 12. Spaces at the end are dropped too, even in a hidden field, so a field of spaces is empty. So is one of no-break spaces, though those are kept after other text.
- A name that isn't one of the form's fields is refused, in a record or as the focus.
- A reply is refused whole if it has a protected or unknown field, has one twice, has more characters than a field has cells, has a control code in a field, or lacks one that has come back since the form was drawn. That last is only given as the reason if none of the others applies. The next message then repaints the screen. The codes of the Dup and Field Mark keys only count as the operator's mistake.
- A repaint draws the earlier values as `show` would, so a count that was accepted as `048` then reads 48, and typing that wasn't accepted or kept by a turn is gone. A turn draws its page the same way. Until one of those, typing stays as it was typed, and its fields come back in every reply.
- Every message that the package builds unlocks the keyboard, except a `refresh` that answers no reply. That one may cross a reply on the line, whose keyboard has to stay locked until it's read.
- A `show` or a focus that's out of turn is refused as that, even if it has a bad value too. A line with no column counts as a focus. A `refresh` that's a session's first message takes the turn, as one that answers a reply does.

### Bright fields
README.md says when a field is bright. These are the rest.
- Brightening a field, or putting it back, changes neither its typing nor whether it's sent back.
- A selectable field is brightened like a normal one, and one that was laid out bright looks the same as ever.
- A row past the last line has no fields, so it has the normal display whatever its columns have.
- If several replies are read before an answer, only the last one's problems are brightened.

### Tables
README.md gives the rules for showing, turning, finishing and refreshing. These are the rest.
- The table's first input field is the leftmost of its first row, in whatever order the columns are listed. Only the answer to a turn puts the cursor there by default. `show` and a repaint put it in the form's first, which is never on a row past the last line.
- `show` checks the heading, then the lines in order, and then the focus.
- Lines are refused for a form with no table. So is a focus on a column with no line, and one on a line with no column.
- A turn leaves a value that didn't come back as it was, even if it's out of range. Finishing then rejects it.
- A reply with fields is refused whole if it's read between a turn and its answer. The keyboard is locked then, and the station still has the last page.
- When a row goes past the last line, its hidden columns are erased whole, even if the host takes them to be blank.
- A turn takes about as long with 10,000 lines as with ten.
