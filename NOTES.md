# Notes

## Open questions
- **What becomes of a mirror whose blank is removed?** It keeps its last text, as ordinary text.
  Emptying it would delete words that the user never touched.
- **Does an edit to the template's literal text end the session?** No. SPEC.md only ends it for an
  edit outside the snippet, and people often reword boilerplate before they have filled it in.
- **What does typing in a mirror do?** It changes the blank that the mirror repeats, and so all the
  other copies. A mirror in another blank's default is the exception: editing it turns it into
  ordinary text, so that backspacing through one blank can't eat into another.

## Rules that must always hold
1. After every edit, each mirror reads exactly like its blank, even in a suspended template.
2. What I type where two blanks touch goes to the active one.
3. Once I overwrite a default, Tab never stops at a blank that was inside it.
4. An edit outside the snippet ends the session, and my text stays as I left it.
5. Follow-up edits only change linked copies. Nothing else that I wrote is lost or moved.
6. When I finish a nested template, the outer one carries on where I left it.
