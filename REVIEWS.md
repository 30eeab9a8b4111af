# Reviews

## 2027-01-07, at cd8bca7
`[1:Ann]` is blank 1 with its default, `[2:]` is an empty blank, and `$1` is a mirror. Each template
is inserted in an empty document, and text is typed one key at a time.

### What I tried
- About 40 sessions by hand, where empty blanks, rewording, mirrors, styled copies and nested
  templates meet.
- 300,000 random sessions, asking whether typing key by key equals pasting, Backspace undoes a key,
  a key goes to the blank that's shown as active, and reporting the caret changes anything. The
  differences that I read come down to questions 2 and 5 below, or to a caret that was left at a
  blank's edge when a rewording or a nested template ended.
- README.md's example from another project, undo by a saved session, impossible ranges, and the
  styles on Greek, Turkish, ligatures, accents and emoji. All were as described.
- 100,000 blanks with as many copies (30 to 60 ms a key), a megabyte in each style (under 40 ms) and
  3,000 nested templates (4 ms). README.md's times held wherever I measured them.

### Bug: after a spelling fix, the rest of a word goes in the empty blank beside it
**Input.** Insert `[1:Ann][2:]. Bye $1` and type "bo". The editor corrects "b" to "B", and reports
that with `edited` (0 to 1, "B"). It keeps its own caret at 2, and reports that with `moved`. Type
"b".

**Right answer.** "Bob. Bye Bob", with blank 1 active. README.md says that after a spelling fix "you
may keep your own caret instead, and report it with `moved`", and that the active blank keeps what's
typed at its own edge "until the caret moves there from elsewhere". The user's caret never moved.
The program gave this answer before empty blanks were preferred, at 8d717fa.

**What it did.** "Bob. Bye Bo". Blank 2 became active and took the last "b", so the name looks right
where the user is typing, and is cut short in every copy. A fix elsewhere in the snippet does the
same: in `Helo [1:Ann][2:]. Bye $1`, type "Bo", correct "Helo", report the caret at 8 and type "b".
That gives "Hello Bob. Bye Bo".

### For the owner to decide
Each of these follows README.md, NOTES.md or a ticket, but could hurt a user.

1. **Should a click reach an empty blank when the caret is already there?** In
   `[1:Ann][2:]. Bye $1`, type "Bob", click at 3 and type " Lee". It's "Bob Lee. Bye Bob Lee", which
   is the last ticket's own complaint. This is the open question in NOTES.md. The reverse happens
   too: type "Bb", go back to add the "o", return to 3 and type "by". It's "Bobby. Bye Bob".
2. **Should an empty blank count as one of two blanks that touch, and so stop a rewording?** In
   `Dear [1:][2:Ann]. Bye $1$2`, select "Dear " and type "Hello ". It's "Hello Ann. Bye ello Ann".
   In `[1:Ann][2:], thanks. Bye $1`, change the comma to a colon with Backspace. It's
   "Ann: thanks. Bye Ann:". So any template with an optional blank beside another still has the
   spill that rewording was meant to stop.
3. **Should a rewording survive a spelling fix?** In `Hi [1:Ann]. Bye $1`, select "Bye " and type
   "ci". The editor corrects "c" to "C" and reports its own caret, at 10. Type "ao ". It's
   "Hi ao Ann. Ciao Ann".
4. **Should a deletion in a mirror send the caret to its blank?** In `Dear [1:Ann], bye $1[2:].`,
   click at 17 and press Backspace seven times, to erase "bye Ann". The first press moves the caret
   to the other "Ann", and the last four erase the greeting: "D, bye .". With no blank 2, it's
   "Dear , .". In a long template, the lost text may be off the screen.
5. **Should reporting the caret after a nested template change the outer one's place?** In
   `Hi [1:Ann]. Bye $1, re [2:it] on [3:day]`, press Tab, insert `[1:Ciao] ` over "Bye " and press
   Tab to finish it. The next Tab selects "day". But if the editor reports the caret where the
   session has just put it, blank 1 becomes active, and that Tab goes back to "it". Where the exit
   touches the next blank, Tab skips that one.
6. **Should rewording all of the literal text end the session?** In `Dear [1:]`, select "Dear " and
   type "Hi ". The session ends, with its blank never filled in.
7. **Should Backspace overwrite a default?** In `[1:[2:a][3:b]] [4:c]`, click at 2, press Backspace
   twice and type "x". Tab still stops at blank 3, which is now empty.

## 2027-01-07, at faee10b
A second look at the same code, where the first didn't go. The notation is the same.

### What I tried
All of it went through a built program in another project.
- About 80 sessions by hand, on choices, exits, mirrors in defaults, edits across a blank's edge,
  templates inside templates, and the largest blank numbers. The demo ran as it should.
- 60,000 random sessions, run alone and then inside a mirrored blank after multibyte text. At the end
  of each I did one thing in two ways: composing a character or typing it, deleting first or typing
  over, an option or a plain template against a paste, and closing a bracket automatically. The
  differences that I read follow NOTES.md. Those that could hurt are questions 1 and 2 above, and 11
  below. In 15,000 more with no rewording under way, an option or a plain template always gave the
  same text and highlights as a paste.
- 8,000 random sessions that end by tabbing to an exit. No blank was skipped, and the exit kept its
  place in the text unless an edit reached it.
- All eight styles against Python, on 144,762 code points and 111,150 short awkward strings. Only ten
  letters differ, which fits Python's older Unicode (14, against 17).
- 100,000 options (3 ms a key), 30,000 blanks or mirrors in six layouts (under 30 ms), and ten kinds
  of text that are hard to style (under 60 ms a megabyte).

### Bugs
I found no new one. The bug above is still there, and still gives "Bob. Bye Bo".

### For the owner to decide
Each of these follows README.md or NOTES.md, but could hurt a user. The numbers go on from above.

8. **Should a mirror silently keep stale text when its blank is removed?** In
   `Hi [1:name] there. Bye $1`, select "name " with its space, as a double click does in some
   editors, and type "Ann ". It's "Hi Ann there. Bye name", and the session is over. In
   `get[1:Name]() returns $1; [2:x]`, type "Us" and accept a completion that replaces "getUs" with
   "getUser". It's "getUser() returns Us; x". In `[1:[2:first] [3:last]], hello. Bye $2`, just type
   "Bob Lee". It ends "Bye first". Each time the leftover loses its highlight, so it's easy to send.
9. **How should an editor report Replace All, or several carets?** `edited` takes one edit, and
   README.md doesn't warn that its follow-ups can overwrite what the next one was aimed at. In
   `Hi [1:Ann]. Bye $1`, replace each "Ann" with "Bo" from the end backward, which normally keeps
   the offsets right: 12 to 15, and then 3 to 6. It's "Hi Bo Bye Bo", with the period lost. With
   "Anna", it's "Hi Annaa. Bye Annaa". For now, an editor had better call `cancel()` first.
10. **Should typing after a mirror that ends the snippet change its blank?** In
    `Hi [1:Ann], re [2:it]. Bye $1`, click at the very end and type "!". It's
    "Hi Ann!, re it. Bye Ann!". A new line and a postscript go into the greeting too, and there's no
    place after the mirror to click in.
11. **Should a template in the literal text count as rewording it?** In `Hi [1:Ann]. Bye $1`, each of
    these spills into the name:
    - Delete "Bye " and insert the template `Ciao `. It's "Hi Ciao Ann. Ciao Ann", though a paste
      there leaves the name alone.
    - Insert `Ciao ` over "Bye " and type "dear ". It's "Hi dear Ann. Ciao dear Ann".
    - Insert `[1:Ciao] ` over "Bye ", select all of it and type "Love ". It's "Hi ove Ann. Love Ann",
      so one word is split between two places.
12. **Should a caret at a nested template's edge finish it?** In `[1:call]; [2:next]`, insert
    `f([1:x], [2:y])`, move the caret to 0 and back to 2, and press Tab. It selects "next", and "y"
    is never filled in. One press of Left too many is enough, and no text was changed.
13. **Should the styles go by code points?** "caféNoir" in snake is "café_noir", but it's "cafénoir"
    if the accent is a combining one. A no-break space doesn't separate words. And since a first
    letter goes to upper case and not title case, "ﬁle name" with a ligature is "FIleName" in pascal.
