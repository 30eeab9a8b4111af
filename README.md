# snippet

This Stet package lets an editor offer templates, such as a support agent's stock reply, whose
blanks the user fills in and tabs through. A blank may have a default or a list of choices, and
mirrors may repeat it elsewhere. Another template may be inserted inside a running one.

The package has no editor of its own. You report each edit and caret move, and it returns the
follow-up edits to make and the ranges to highlight.

## Try it
In this folder, `stet run demo/main.stet` runs a small editor that fills in a reply.

To use the package, run `stet add DIR editor/snippet` in your own project, where DIR is this folder.
Then save this as src/main.stet, and run it with `stet run src/main.stet`.

```stet
import editor/snippet { Edit, Range, Session, Template }

fn main() {
  greeting = Template([:text("Hi "), :blank(1, [:text("name")]), :text(". Bye "), :mirror(1)])
  var document = "", session = Session()

  inserted = session.insert(greeting, Range.at(0))
  for change in inserted.edits { change.apply(edit document) }
  Console.print(document)

  // The user types over the selected default. Make their edit, and then report it.
  typed = Edit { range: inserted.selection else panic("insert always selects"), text: "Ann" }
  typed.apply(edit document)
  for change in session.edited(typed).edits { change.apply(edit document) }
  Console.print(document)
}
```

It prints "Hi name. Bye name", and then "Hi Ann. Bye Ann".

## Templates
You build a template from a list of parts. `Template(parts)` fails with a `TemplateError` if they
make no sense, as when a copy has no blank, or a blank would hold a copy of itself.

| Part | What it is |
|-|-|
| `:text("Hi ")` | Literal text. |
| `:blank(1, [parts])` | A blank and its default, which may hold any parts. Tab goes by number, from 1 up. |
| `:choice(2, ["a", "b"])` | A blank with options. The first is its default, and the user may type anything. |
| `:mirror(1)` | A copy of blank 1 of the same template. Typing in it edits that blank. |
| `:styled(1, :upper)` | A copy of blank 1 in a style. Typing inside it turns it into ordinary text. |
| `:exit` | Where the caret goes after the last blank. Without one, it goes to the end. |

| `Style` | "userId list" becomes | `Style` | "userId list" becomes |
|-|-|-|-|
| `:upper` | USERID LIST | `:kebab` | user-id-list |
| `:lower` | userid list | `:constant` | USER_ID_LIST |
| `:capitalized` | UserId list | `:pascal` | UserIdList |
| `:snake` | user_id_list | `:camel` | userIdList |

## Sessions
Keep one `Session` for each document. Offsets count **UTF-8 bytes** from the document's start.

| Call | When |
|-|-|
| `insert(template, range)` | To replace a range with a template. Inside a running one, it suspends that one. |
| `edited(edit)` | After every edit that the session didn't ask for, wherever it is. |
| `moved(selection)` | After the caret or the selection moves, or after every call if that's easier. |
| `next()`, `previous()` | On Tab and Shift-Tab, while `is_active()`. |
| `choose(index)` | When the user picks one of the options. |
| `cancel()` | On Escape. |

Each call returns an `Update`. Make its `edits` one after another, and don't report them back. Then
set its `selection`, if it has one, draw its `highlights` and offer its `options`. A call fails with
a `Refusal` if its range runs backward or splits a character of the snippet, or its option isn't on
offer.

A key at the edge of a blank could be meant for either side. It usually goes to the active blank, or
else to an empty one that's there. But an edit of the literal text starts a *rewording*, and the
keys that follow carry on there. In "Hi Ann. Bye Ann", typing "Ciao " over "Bye " leaves both names
alone. Typing in a mirror carries on in the same way. NOTES.md has the exact rules.

Every edit in the snippet counts as typing, so its `selection` is a caret after the new text. After
each spelling fix, you may keep your own caret instead and report it with `moved`, and the user
carries on where they were.

A session is a plain value, so for undo, save a copy with each version of the text and restore both.
Otherwise call `cancel()` before an undo.

## Limits
Some keys go where the user may not expect.
- An arrow key can't be told from a click, so a move from inside the active blank to its edge stays
  in that blank. From there, use Tab or Shift-Tab to reach an empty blank beside it.
- Typing just after a mirror that ends the snippet edits its blank, so a closing "!" there shows up
  in every copy.
- Someone who backspaces out of a blank into the literal text is rewording, so what they type stays
  out of the blank until they move the caret or press Tab.
- A rewording stops where two blanks touch, even if one of them is empty.
- If a nested template stands in the literal text, a move that finishes it at its end starts a
  rewording, even if it makes a blank there active. The next key then goes to the literal text. To
  type in that blank, move away and back.

Your editor has to allow for these.
- An edit's follow-ups can move what the next edit was aimed at, so call `cancel()` before Replace
  All or an edit at several carets.
- A template's size has no limit, and blanks that each mirror the last one twice double the text at
  every step. So if a template comes from a stranger, limit its parts before you build it, and
  refuse any mirror or styled copy that's in a default.
- With 1,000 blanks and as many mirrors, a key takes about 0.3 ms, or 0.5 ms with styled copies.
  Each key restyles them all, at up to 60 ms a megabyte.
- If mirrors repeat blanks with hundreds of others nested in them, or hundreds of empty blanks
  touch, a key can take 10 ms, and that grows with the square of their number. Building a chain of
  many thousands of mirrors of mirrors can take seconds.
- `Edit.apply` panics if its range isn't in the document or splits a character, and `Range.shifted`
  panics if an offset would overflow.

## What's proved
These are proved of the session's calls, at any depth of nesting, so long as you report every edit
and make the ones that you're given. Here "mirror" includes a styled copy. A rule on blanks is about
the innermost template that the edit or the caret is inside, and a rule on what an edit changes
supposes that this template is still running afterward.

- **Your document keeps up.** Once a call's edits are made, it has `text()` at `range()`. Follow-up
  edits stay within the snippet, and never split a character.
- **Mirrors match.** The highlights are exactly the running templates' blanks and linked mirrors,
  and each of those mirrors reads like its blank, in its style if it has one.
- **Links last.** A template starts with all of its blanks and links. An edit only removes the
  blanks that it overwrites, and only unlinks a mirror that it overwrites or cuts into, or whose
  blank it removes.
- **Nothing else changes.** Apart from linked mirrors, the snippet loses just what an edit replaced,
  and gains just what was typed. What was before or after the replaced text stays on that side.
- **An outer template carries on.** While it's suspended, it keeps its blanks, its active blank and
  its links, apart from a styled copy that the nested one adds text inside. Tab after the nested
  one's last blank resumes it, unless it has no blank left.
- **A styled copy passes nothing on.** Adding or removing text inside one turns it into ordinary
  text, and leaves its blank as it was.
- **The active blank gets what's typed** at its edges or over all of it, unless that carries a
  rewording on. Overwriting it removes the blanks nested in it, and no others.
- **An empty blank is preferred.** It gets a key or a template at its place, unless the active blank
  is there too, or that carries on a rewording or typing in a mirror. Of several, it's the leftmost,
  and then the innermost.
- **A move changes no text,** and reporting the last selection again changes nothing at all.
  Unless it returns from a spelling fix, a move from inside the active blank to its edge leaves it
  active, and one from outside it to a preferred empty blank makes that active, if that isn't nested
  in the active one.
- **A spelling fix keeps the active blank.** If an edit doesn't touch your selection, and the next
  move is to where the session reckons that it stands, the earlier blank is active again, unless the
  edit removed it or finished its template.
- **A rewording carries on where it was,** unless two blanks touch there. None of that template's
  blanks or mirrors changes, and every template goes on. It starts and ends as NOTES.md says, given
  which edits go to the literal text.
- **Tab goes in order,** from the lowest blank, and neither it nor Shift-Tab skips one.
- **An edit outside ends the session,** and no edits follow it. Any other only finishes the
  templates that it's outside of, and those with no blank left. One that replaces nothing with
  nothing is ignored.
- **Only bad calls are refused,** and they change nothing. Any range that's really in your document
  is taken, and so is any option on offer, which then becomes its blank's text.
- **No call panics or runs forever,** unless memory runs out. `stet add` still counts two loops that
  may not end, since it doesn't run their proofs. `stet prove deps` does.

The claims are in snippet.stet. Their terms are in core/session_terms.stet, grouped by these
promises, and build on those in core/form_terms.stet.

## What's only tested
Everything else is only tested, by examples and by comparing random sessions with a plain model.
The files in tests/ are named for the rules that they cover. These are the main things:
- A template has its parts' text, options and nesting, the right ones are refused, and each style
  gives the right text.
- Any other edit or move goes to the right blank or to the literal text, and leaves the caret in the
  right place. An edit in a mirror goes to its blank, and typing carries on there.
- After a spelling fix, the session reckons rightly where your selection stands, and a rewording or
  typing in a mirror carries on.
- A styled copy's blank stays as it was when the text comes by way of a mirror, or from an empty
  template inside the copy.
- An edit that removes a template's last blank finishes it, and leaves the right text.
- Follow-up edits leave the text around the mirrors alone, and don't just rewrite it as it was.
- The exit is in the right place, the highlights come once each and in order, and a refusal gives
  the right reason.
