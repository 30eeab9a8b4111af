# Notes

## Open questions
None.

## Rules that must always hold
1. After every edit, each mirror reads exactly like its blank, and each styled copy that's still
   linked reads exactly like its blank in that style, even in a suspended template.
2. What I type where two blanks touch goes to the active one.
3. Once I overwrite a default, Tab never stops at a blank that was inside it.
4. An edit outside the snippet ends the session, and my text stays as I left it.
5. Follow-up edits only change linked copies, and never split a character. Nothing else that I wrote
   is lost or moved.
6. When I finish a nested template, the outer one carries on where I left it.
7. While I carry on rewording the literal text, none of its template's blanks, mirrors or styled
   copies changes, and the session goes on.
8. What I type inside a styled copy stays as I typed it, and never changes the blank that it copied.
9. When an empty blank gets a key, nothing changes but that blank, the blanks around it and linked
   copies.
10. Where there's no empty blank, preferring one makes no difference to any edit or caret.
11. Reporting the caret again, where it already is, never changes where my next key or Tab goes.

## Other rules
A key or a template that carries on a rewording or typing in a mirror, as README.md describes, comes
before the rules here on who gets an edit and what's outside the snippet.

- For a rewording, two blanks touch if both are in the template that's being reworded, and neither
  is inside the other. Mirrors don't count.
- A template in the literal text starts a rewording at its end whether Tab finishes it, an edit
  removes its last blank, or a move goes to an outer blank or mirror there. That move still makes
  the blank active, but the next key goes to the literal text. An edit outside the template starts a
  rewording only as any other edit does.
- Shift-Tab ends a rewording even at the first blank, and so does a choice that changes no text.
- A blank or a mirror includes both of its edges, even at the very start or end of the snippet.
  Typing just before or after the snippet's literal text is outside it.
- An edit, a template or a caret goes to the first of these that holds all of it: the active blank,
  an empty blank, a mirror that shows the active blank there, the innermost other blank, another
  mirror, the literal text. Between neighbors it goes to the left one. The blank that gets it
  becomes active.
- An empty blank never takes a key from the active blank that it touches (rule 2), nor from a
  rewording where it touches a mirror (rule 7).
- Of several empty blanks at one spot, the leftmost is preferred, and then the innermost in that.
  Only a blank's own place counts: not an empty copy, nor where a mirror shows an empty blank.
- A caret that moves to that spot from elsewhere makes the preferred blank active, even if the
  active one touches it, but not if it's nested in the active one, or the move is within that one.
  A move that finishes a nested template goes by the blank that was active in the outer one.
- The active blank gives up an edit or a caret that's really inside a blank nested in it, but keeps
  one at that blank's edge, and one that covers all of its own text.
- An edit across a blank's edge trims that blank, and the new text goes outside it. A blank that the
  edit swallows whole is removed, and a mirror that it cuts into becomes ordinary text.
- An empty blank, mirror or exit stays on its own side of the text that an edit replaces. If the
  blank or the literal text around it gets a key that's typed right there, the key goes in front,
  unless it carries a rewording on.
- Editing literal text doesn't end the session, unless it replaces all of the snippet. That ends it
  even if all of it is literal, as "Dear " is before an empty blank.
- Erasing a default key by key only overwrites it if the outer blank gets the last key. If a nested
  blank does, the nested ones stay, empty, and Tab stops at them.
- A removed blank's mirror keeps its last text, as ordinary text.
- If the active blank is removed, none is active, and Tab goes on from its number. A template with
  no blanks left is finished. If its exit is overwritten, the caret finishes at its end.
- A caret move never ends the session. One into an outer blank or mirror finishes the nested
  templates, and so does an edit outside them.
- Tab after a nested template's last blank stops at its exit, with the blank that it was inserted
  in active again. Shift-Tab never leaves a template.
- Every edit in the snippet counts as typing, even a spelling fix or a collaborator's edit. It puts
  the caret after its text, and activates its blank or starts a rewording, until the editor reports
  its own selection as README.md describes.
- Only a call that changes something counts as the next call after such an edit. A report of the
  caret that the session gave changes nothing, even if the editor's own is there too. A choice isn't
  such an edit.
- Where a follow-up rewrites the copy that my caret is in, the caret still stands where it did if it
  keeps its distance from either end. It may be on either side of text that a follow-up adds right
  there, but a rewording only carries on from its own side.
- Typing in a mirror edits its blank, and so all the other copies. But editing a mirror that's in a
  default turns it into ordinary text, so that backspacing through one blank can't eat into another.
- After an edit in a mirror the caret stays there. But if the next key would go to the other end of
  its blank or of a copy that touches it, the caret moves to the same spot in the blank.
- A template that's inserted in a mirror is filled in at that mirror's blank.
- In deciding who gets an edit, a caret or a template, a styled copy counts as the text around it.
  So typing just before or after one that starts or ends the snippet is outside, and an edit of one
  in the literal text starts a rewording. The rules above on what's empty, swallowed or removed
  treat it as a mirror.
- Editing a mirror of a default that holds a styled copy edits that default, and so can unlink it.
- A template with no text, inserted inside a styled copy, leaves it linked until it gets some.
- For the styles, a character is a code point. Capitals and small letters are those with Unicode's
  Uppercase and Lowercase properties, and digits are its decimal ones. So a titlecase letter such as
  "ǅ" is neither, and nor is a combining accent.
- An edit that replaces nothing with nothing is ignored.
- A template's size has no limit.
