# Notes

## Open questions
- **Can the line damage a reply?** The data stream has no checksum or length, so rule 6 can only cover damage that leaves bytes which no station or host could have sent. A reply that's cut inside a field's text, or between two fields, is taken as it stands. The lost fields then count as untouched, and the next `show` may leave their typing on the screen. Its flag is then off, so Enter returns a value that isn't the one on the screen. So the link has to deliver each message and reply whole. The alternative is for `show` to rewrite every input field, which would clear that typing but make most messages nearly as long as a repaint.
- **Which terminal?** SPEC.md names none. Its attribute cells, modified flags and position and repeat orders are those of IBM's 3270, so messages use the basic 3270 data stream, in code page 037. They haven't been tried on a real station.
- **Is the modified flag part of the attribute?** On the wire it is, yet typing has to set it and may never change an attribute. So here an attribute means protection, numeric lock and display, and the flag is a separate fact about the field.
- **Does Erase Input count as erasing?** A real 3270 turns the flags off for that key, so the host takes the erased fields for untouched ones. That would break rule 3, so this package's terminal turns them on. On a station that doesn't, operators have to use Erase EOF.
- **Is Clear typing?** No. It blanks the whole screen, attributes too, and asks the host to draw it again.

## Rules that must always hold
1. Typing never changes a protected cell or an attribute.
2. Applying an update to the old screen gives exactly the new screen.
3. A field that I erased comes back empty, and one that I didn't touch keeps its earlier value.
4. Whatever I change is sent back, and nothing else is.
5. A record that's accepted passes every field's check, and no reply can change a protected field.
6. A damaged message or reply is refused whole. It changes no cell, and crashes nothing.
7. A session never replaces the record while I may be typing on it, or while my reply is unread.
8. A refresh never brings back a value that a later accepted record replaced.

## Other rules
- An update is short, and never longer than a repaint, but it isn't always the shortest possible.
- A screen has one size. A 24x80 one is repainted by Erase/Write and any other by Erase/Write Alternate, and the terminal treats the two alike.
- Cells between fields are protected. When an input field is full, the cursor skips to the next one.
- A numeric field takes digits, `-` and `.` from the keyboard, but only a whole number is accepted.
- Insert and Delete move the rest of the field, across rows. An insert needs a null at or after the cursor, so spaces leave no room.
- A refused key doesn't lock the keyboard.
- A screen with no attributes is edited as one field, which doesn't wrap.
- Values are shown from the left. One that doesn't fit is refused, and is never cut.
- A numeric field may be too narrow for some of its range. If no number in it fits, the layout is refused, even for an optional or protected field.
- An input field may be shown with a value that's missing or out of range, but that isn't accepted back, even untouched. A protected field can't be shown with one.
- A station leaves the nulls out of a returned field, so `1`, a null and `2` read as 12. Spaces at the end are dropped too, even in a hidden field, so a field of spaces is empty. So is one of no-break spaces, though those are kept after other text.
- A name that isn't one of the form's fields is refused, in a record or as the focus.
- A reply is refused whole if it has a protected or unknown field, has one twice, has more characters than a field has cells, or has a control code in a field. The next message then repaints the screen. The codes of the Dup and Field Mark keys only count as the operator's mistake.
- A repaint draws the earlier values as `show` would, so a count that was accepted as `048` then reads 48, and typing that wasn't accepted is gone. Until then, typing stays as it was typed, and its fields come back in every reply.
- Every message that the package builds unlocks the keyboard, except a `refresh` that answers no reply. That one may cross a reply on the line, whose keyboard has to stay locked until it's read. So if a reply is lost, it takes a new session to free the keyboard.
- A `show` that's out of turn is refused as that, even if it has a bad value too. A `refresh` that's a session's first message takes the turn, as one that answers a reply does.
