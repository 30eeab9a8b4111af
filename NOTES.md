# Notes

## Open questions
- **Should a blank or a mirror get what's typed at its edge when the user is rewording the text
  beside it?** It does. In "Hi Ann. Bye Ann", typing "Ciao " over "Bye " gives "Hi iao Ann. Ciao
  Ann", since the second key is at the mirror's edge. The session could instead keep to the literal
  text until the caret moves.
- **Should a template's size be limited?** It isn't, as SPEC.md gives no size. So 25 blanks that
  each mirror the last one twice turn a key into 32 MB, and 40 would use up the editor's memory. The
  caller could instead give a limit, past which a template or an edit is refused.
- **Should an edit away from the caret move it?** It does: every edit in the snippet puts the caret
  after its text, and activates its blank, even a spelling fix or a collaborator's edit. The caller
  could instead say which edits aren't typing.
- **Is erasing a default key by key the same as overwriting it?** Only if the outer blank gets the
  last key. If a nested blank does, the nested ones stay, empty, and Tab stops at them. They could
  instead go whenever the outer blank becomes empty.
- **What becomes of a mirror whose blank is removed?** It keeps its last text, as ordinary text.
  Emptying it would delete words that the user never touched.
- **Does an edit to the template's literal text end the session?** No. SPEC.md only ends it for an
  edit outside the snippet, and people often reword boilerplate before they have filled it in.
  But replacing all of the snippet's text does, even if it's all literal, as "Dear " is before an
  empty blank. That can't be told from deleting the snippet.
- **What does typing in a mirror do?** It changes the blank that the mirror repeats, and so all the
  other copies. A mirror in another blank's default is the exception: editing it turns it into
  ordinary text, so that backspacing through one blank can't eat into another.

## Rules that must always hold
1. After every edit, each mirror reads exactly like its blank, even in a suspended template.
2. What I type where two blanks touch goes to the active one.
3. Once I overwrite a default, Tab never stops at a blank that was inside it.
4. An edit outside the snippet ends the session, and my text stays as I left it.
5. Follow-up edits only change linked copies. Nothing else that I wrote is lost or moved.
6. When I finish a nested template, the outer one carries on where I left it.

## Other rules
- A blank or a mirror includes both of its edges, even at the very start or end of the snippet.
  Typing just before or after the snippet's literal text is outside it.
- An edit or a caret goes to the first of these that holds all of it: the active blank, a mirror
  that shows the active blank there, the innermost other blank, another mirror, the literal text.
  Between neighbors it goes to the left one. The blank that gets it becomes active.
- The active blank gives up an edit or a caret that's really inside a blank nested in it, but keeps
  one at that blank's edge, and one that covers all of its own text.
- An edit across a blank's edge trims that blank, and the new text goes outside it. A blank that the
  edit swallows whole is removed, and a mirror that it cuts into becomes ordinary text.
- An empty blank, mirror or exit stays on its own side of the text that an edit replaces. If the
  blank or the literal text around it gets a key that's typed right there, the key goes in front.
- If the active blank is removed, none is active, and Tab goes on from its number. A template with
  no blanks left is finished. If its exit is overwritten, the caret finishes at its end.
- A caret move never ends the session. One into an outer blank or mirror finishes the nested
  templates, and so does an edit outside them.
- Tab after a nested template's last blank stops at its exit, with the blank that it was inserted
  in active again. Shift-Tab never leaves a template.
- After an edit in a mirror the caret stays there. But if the next key would go to the other end of
  a copy that touches it, the caret moves to the same spot in the blank.
- A template that's inserted in a mirror is filled in at that mirror's blank.
- An edit that replaces nothing with nothing is ignored.
