# Notes

## Open questions
- **Which terminal?** SPEC.md names none. Its attribute cells, modified flags and position and repeat orders are those of IBM's 3270, so messages use the basic 3270 data stream, in code page 037. They haven't been tried on a real station.
- **Is the modified flag part of the attribute?** On the wire it is, yet typing has to set it and may never change an attribute. So here an attribute means protection, numeric lock and display, and the flag is a separate fact about the field.
- **Does Erase Input count as erasing?** A real 3270 turns the flags off for that key, so the host takes the erased fields for untouched ones. That would break rule 3, so this package's terminal turns them on. On a station that doesn't, operators have to use Erase EOF.
- **Is Clear typing?** No. It blanks the whole screen, attributes too, and asks the host to draw it again.

## Rules that must always hold
1. Typing never changes a protected cell or an attribute.
2. Applying an update to the old screen gives exactly the new screen.
3. A field that I erased comes back empty, and one that I didn't touch keeps its earlier value.
4. Whatever I change is sent back, and nothing else is.
5. A record that's accepted passes every field's check, and no reply can change a protected field.
6. A damaged message or reply is refused whole. It changes no cell, and crashes nothing.
