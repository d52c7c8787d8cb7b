# Reviews
Both bugs below have since been fixed, and questions 3, 6 and 7 are settled, as is 1 for a field that has come back before. README.md has those rules.

## 2027-01-09, at e749d91
One small bug was found. No typing was lost and no record was wrong, outside the gaps that README.md names.

### What was tried
All of it went through a separate program that imports the package.
- 10,000 random conversations of 40 steps, against a model written for this review. They had eight screen sizes, fields and columns that wrap around the end, all four displays, odd Latin-1 text, refused replies and refreshes, and refreshes that cross a reply. Every outcome matched, as did each field's text, flag and display once a reply was answered, and where a message left the cursor. No `update` was longer than a repaint.
- Replies cut short at every byte, layouts at the limits of an Int, and all 191 characters against another copy of code page 037.
- 200,000 lines, 8,192 fields brightened at once, and one field of 16,383 cells. No reply took much over 0.1 s, and a turn is no slower with more lines.
- README.md's two whole programs, which print what they say.

### Bug: a hidden value is shown if an unasked refresh crosses Clear
- **Input.** Take TICKET.md's pick list, with the protected column `left` laid out as hidden, as for a blind count. Show the order, and press Clear. Before the host reads that reply, it sends an unasked refresh that sets line 2's `left` to 357, and the station receives it.
- **Right answer.** The operator never sees 357. The field is hidden, and README.md lets an unasked refresh cross a reply.
- **What it did.** Row 3 of `screen.text()` reads `357`, on a screen that's otherwise blank. It stays until the host answers Clear. A hidden protected field outside a table does the same.

### For the owner to decide
README.md or NOTES.md allows each of these. Each was seen on TICKET.md's pick list.
1. **Since brightening, a dropped field isn't put right by pressing Enter again.** Type 600 and press Enter, then correct it to 012 and press Enter, but give the host only that reply's first three bytes. It's accepted with 10, which can't be helped. But the screen still reads 012, and the next Enter is accepted with 10 too. Showing another order with 10 in that line also leaves 012 on the screen. If the field wasn't bright, the second Enter gives 12. Nothing tells the operator to type it again. This needs a link that loses bytes, which you've ruled out. Is that still enough?
2. **A half-finished list can't be saved.** Show seven lines with nothing picked, type 011 and press PF8. The session has the 11, but the program can't read any line until every required field on every page is filled in. So it's lost if the operator takes another job, or the session has to be started again. README.md's advice, to ask for Enter or a PF key first, only gets a rejection. Should a program be able to read the lines that a turn kept?
3. **An unasked refresh with a focus sends the rest of the typing to another line.** Type 1 in line 1's `picked`, refresh with the focus on line 3's, and type 2. The 2 goes into line 3, and the record is accepted. README.md's limits on an unasked refresh don't mention this. Should such a focus be refused?
4. **An unasked refresh can rename a line whose count is on its way.** Type 77 for P1 and press Enter. Before that's read, refresh line 1's `part` to ZZ. It's accepted as 77 of ZZ. README.md warns of this, but nothing stops it. Is a warning enough?
5. **A gap in a number is closed up.** In a blank `picked`, type 1, press Right and type 2. The screen reads `1 2`, and it's accepted as 12. The host can't tell, since a station leaves out nulls. Should blank numeric fields be drawn with spaces, so that this is rejected?

## 2027-01-09, second review, at 6fb3372
One new bug was found. It stops a release, but gives no wrong answer. The bug above is still there.

### What was tried
This review looked where the first didn't, again through programs that import the package.
- Releasing such a program, with and without a `must` line or a claim of its own. The demo and the benchmark build and run.
- 5,000 random conversations of 120 steps on a slow line, with several messages on their way at once. They had twelve screen sizes up to 128x128, on both sides of the 4,096 cells at which addresses change form. A station and a host's model, written in Python for this review, agreed with the package on every key, reply, screen and outcome.
- 500 of those again in builds for JavaScript and Wasm, with numbers at the ends of an Int. Both gave the native build's answers.
- `update` on 6,000 pairs of arbitrary screens, from 1x1 up, carried out by that station. `render` and `read` without a session, 25 spellings of a number, and 100,000 lines typed page by page, in 0.4 s.
- Every change of one byte in a reply of three fields. None panicked, and no accepted record had a changed order or part, or a count out of range.
- A station that restarts, and a key that's pressed twice. See below.

### Bug: a program that says `must not panic` can't be released if it shows a form
- **Input.** Make a project with `stet new . tool`, remove its sample, and run `stet add DIR factory/blockform`. Put this in src/main.stet, and run `stet release`.

  ```stet
  must not panic

  import factory/blockform { Field, Form, Record, Session }

  fn main() {
    var host = Session.new(Form.new([Field { name: "count", row: 1, column: 8, width: 4 }]))
    Console.print("{host.show(Record()).size}")
  }
  ```
- **Right answer.** It's released. README.md calls it proved that no layout or record can make the package panic, and blockform.stet says `must not panic`. `stet doc SPEC.15.6` says that a package's user may then write the same line.
- **What it did.** `release: FAILED: the claim at deps/factory.blockform/core/fields.stet:90 isn't proved`, and it says that `Form.new` and `show` may panic. It fails the same way with `render` in place of a session, or with `claim never panics` on a function that calls `show`. So does README.md's first program under `must only panic explicitly`, though that one also has three guards of its own.
- **What passes.** The same program without its first line, or with `must only panic explicitly`, and one that uses only `Terminal`. So do `stet prove deps` in that project and `stet prove --thorough` here, so the gate can't see this.
- **For whoever fixes it.** Try the program above, and not just that claim. With the claim proved in a scratch copy, the release still failed, on guards in core/form.stet. Copying proofs/found/ to the program didn't help. Part of the fault may be the toolchain's, which was 20270105-b000e3838.

### More for the owner to decide
Nothing in README.md or NOTES.md plainly rules these out. They use TICKET.md's pick list, unless they say otherwise.

6. **A station that restarts can have a record accepted from a blank screen, and can show hidden values.** Show the order, replace the station with a new `Terminal`, and press Enter. It's accepted with the earlier values. The next `show` then draws only scraps, with no fields, and if `left` is hidden, its new values are in plain text. A refresh that answers PA1 shows them too. It's put right by Clear, or by Enter once there's text on the screen. README.md only asks for a new session when something else has written to the station. Does your program learn of a restart? If so, README.md should say to start a new session then.
7. **The host could notice some lost fields, which item 1 says can't be helped.** Type 600 and press Enter, and answer the rejection with a refresh. That field is still flagged, so every reply from that screen has to have it. Yet a reply without it is accepted, with 10. A restart gives such a reply, with no bytes lost on the link. Is that "damage that can be noticed" under rule 6, and so to be refused?
8. **One digit too many becomes the next line's count.** Take a table whose only input column is `picked`, with three blank lines. Type 1200, press Tab, type 30 and press Enter. It's accepted as 120, 0 and 30, though nobody counted line 2. NOTES.md has the cursor skip on from a full field, but rule 9 says that what's typed on a line stays with it. Should a layout be able to stop the cursor at a field's end?
9. **A hidden field keeps characters that the operator can't see.** On a form with a hidden `pin` of 6 cells, type 123456, and be rejected for another field. Go back, type 4321 and press Enter. It's accepted as 432156. After Clear, which looks like a fresh start, Enter alone is accepted with that PIN again. Only a `show` lets a program blank it, and that drops the other typing. Should a refresh be able to empty a hidden field?
10. **A saved list is accepted again by the next Enter or PF key.** Answer an accepted list with a refresh of "Saved", as README.md's pick list does. A second Enter, or PF3 pressed to leave, gives the same lines again, so a program that adds them to stock counts them twice. Should README.md's example guard against that?
