# Notes

## Rules that must always hold
1. After every edit, each mirror reads exactly like its blank, and each styled copy that's still
   linked reads exactly like its blank in that style, even in a suspended template.
2. What I type where two blanks touch goes to the active one.
3. Once I overwrite a default, Tab never stops at a blank that was inside it.
4. An edit outside the snippet ends the session, and my text stays as I left it.
5. Follow-up edits only change linked copies, and never split a character. Nothing else that I wrote
   is lost or moved.
6. When I finish a nested template, the outer one carries on where I left it.
7. While I carry on rewording the literal text, none of its template's blanks, mirrors or styled
   copies changes, and the session goes on.
8. What I type inside a styled copy stays as I typed it, and never changes the blank that it copied.
9. When an empty blank gets a key, nothing changes but that blank, the blanks around it and linked
   copies.
10. Reporting the caret again, where it already is, never changes where my next key or Tab goes.

## Other rules

### Who gets an edit or a caret
- Unless it carries on a rewording or typing in a mirror, an edit, a template or a caret goes to the
  innermost template that it's inside. There it goes to the first of these that holds all of it: the
  active blank, an empty blank, a mirror that shows the active blank there, the innermost other
  blank, another mirror, the literal text. Between neighbors it goes to the left one. The blank that
  gets it becomes active.
- A blank or a mirror includes both of its edges, even at a template's very start or end. Typing
  just before or after a template's literal text is outside it, and so is an edit that's partly
  outside.
- The active blank gives up an edit or a caret that's really inside a blank nested in it, but keeps
  one at that blank's edge, and one that covers all of its own text.
- Only an empty blank's own place is preferred: not an empty copy, nor where a mirror shows it.
- A caret that comes from outside the active blank goes to an empty one even where the two touch,
  unless that's nested in it. A move that finishes a nested template goes by the blank that was
  active in the outer one.

### What an edit removes
- An edit across a blank's edge trims that blank, and the new text goes outside it. A blank that the
  edit swallows whole is removed. A copy that it cuts into, or whose blank it removes, keeps its
  last text as ordinary text.
- An empty blank, copy or exit stays on its own side of the text that an edit replaces. If the blank
  or the literal text around it gets a key that's typed right there, the key goes in front, unless
  it carries a rewording on.
- Erasing a default key by key only overwrites it if the outer blank gets the last key. If a nested
  blank does, the nested ones stay, empty, and Tab stops at them.
- If the active blank is removed, none is active, and Tab goes on from its number. If the exit is
  overwritten, the caret finishes at the template's end.

### Finishing a template
- Editing literal text doesn't end the session, unless it leaves no blank. Replacing all of the
  snippet does that even if all of it is literal, as "Dear " is before an empty blank.
- A caret move never ends the session. One into an outer blank or mirror finishes the nested
  templates, and so does an edit outside them.
- Tab after a nested template's last blank stops at its exit, with the blank that it was inserted
  in active again. Shift-Tab never leaves a template.

### Rewording
- An edit that goes to a template's literal text starts a rewording, even if it only deletes. A
  blank's default isn't literal text. A template that stands in the literal text starts one when it
  finishes with the caret at its end, whether by Tab, by a move or by having no blank.
- A key, a paste or a template at that caret goes right after the last text. That's so at the edge
  of any blank or mirror, and at the snippet's start or end. The active blank stays as it was.
- The two blanks that stop a rewording by touching are both in the template that's being reworded,
  and neither is inside the other. Mirrors don't count. The key is then placed as usual.
- Any other edit or template ends a rewording, unless it starts a new one. So do Tab, Shift-Tab even
  at the first blank, a choice even if it changes no text, a move elsewhere and the template's end.
  A refused call, an ignored edit and a move to where the caret already is don't.

### Typing in a mirror
- After an edit in a mirror the caret stays there, and a key, a paste or a template at it carries on
  in the mirror, even if an empty blank touches it. Whatever ends a rewording ends this too.
- But if the next key would go to the other end of its blank or of a copy that touches it, the caret
  moves to the same spot in the blank.
- A template that's inserted in a mirror is filled in at that mirror's blank.
- Editing a mirror that's in a default turns it into ordinary text, so that backspacing through one
  blank can't eat into another.

### Spelling fixes
- A fix is any edit in the snippet that doesn't touch my selection, even a collaborator's, but a
  choice isn't one. If the next call that changes anything reports that selection where it stood,
  allowing for the text that changed, then I haven't moved: my blank is active again, and a
  rewording or typing in a mirror carries on. If the fix removed that blank or finished its
  template, it's an ordinary move.
- A report of the caret that the session gave changes nothing, even if the editor's own is there
  too.
- Where a follow-up rewrites the copy that my caret is in, the caret still stands where it did if it
  keeps its distance from either end. It may be on either side of text that a follow-up adds right
  there, but a rewording only carries on from its own side.

### Styled copies
- In deciding who gets an edit, a caret or a template, a styled copy counts as the text around it:
  literal text, or the default that it's in. Otherwise it's like a mirror. It may stand wherever one
  may, is refused with the same errors, and has a highlight with `is_mirror` set and its `style`.
- Adding text inside it, or removing any of it, unlinks that one copy, even by way of a mirror of
  the default that holds it. Adding text at its edge leaves it linked, and so does a template inside
  it until that has some text.
- `:capitalized` puts the first character in upper case, and leaves the rest. `:snake` and `:kebab`
  put the words in lower case, and `:constant` in upper case. `:pascal` puts each word in lower case
  and then capitalizes it, and `:camel` does too, but leaves the first in lower case.
- Every ASCII character that isn't a letter or a digit separates words, and is dropped. A word also
  begins at a capital that follows a small letter or a digit, or that's between a capital and a
  small letter, in any script. So "parseHTTPReply" has the words "parse", "HTTP" and "Reply".
- Case conversion is Unicode's full one, the same for every language, so "ß" in upper case is "SS".
  A character is a code point. Capitals and small letters are those with Unicode's Uppercase and
  Lowercase properties, and digits are its decimal ones. So a titlecase letter such as "ǅ" is
  neither, and nor is a combining accent.
