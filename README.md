# snippet

A Stet package that runs the editing session after a template is inserted: numbered blanks to tab
through, defaults, choices, mirrors that repeat a blank, and further templates nested in a blank.
It has no editor of its own. You report edits and caret moves, and it returns the follow-up edits
and the ranges to highlight.

Add it with `stet add DIR editor/snippet`, where DIR is this folder.

```stet
import editor/snippet { Edit, Range, Session, Template }

fn main() {
  greeting = Template([:text("Hi "), :blank(1, [:text("name")]), :text(". Bye "), :mirror(1)])
  var document = "", session = Session()

  inserted = session.insert(greeting, Range.at(0))
  for change in inserted.edits { change.apply(edit document) }  // Hi name. Bye name

  // The user types over the selected default. Make their edit, and then report it.
  typed = Edit { range: inserted.selection else panic("insert always selects"), text: "Ann" }
  typed.apply(edit document)
  for change in session.edited(typed).edits { change.apply(edit document) }
  Console.print(document)  // Hi Ann. Bye Ann
}
```

demo/main.stet is a small editor to start from, with a choice and a nested template. Run it with
`stet run demo/main.stet`.

## Templates
`Template(parts)` fails with a `TemplateError` if the parts make no sense, as when a blank would
hold a mirror of itself.

| Part | What it is |
|-|-|
| `:text("Hi ")` | Literal text. |
| `:blank(1, [parts])` | A blank and its default, which may hold any parts. Tab goes by number, from 1 up. |
| `:choice(2, ["a", "b"])` | A blank with options. The first is its default, and the user may type anything. |
| `:mirror(1)` | A copy of blank 1 of the same template. |
| `:exit` | Where the caret goes after the last blank. Without one, it goes to the end. |

## Sessions
Keep one `Session` for each document. Offsets count **UTF-8 bytes** from the document's start.

| Call | When |
|-|-|
| `insert(template, range)` | To replace a range with a template. Inside a running one, it suspends that one. |
| `edited(edit)` | After every edit that the session didn't ask for, wherever it is. |
| `moved(selection)` | After the caret or the selection moves. |
| `next()`, `previous()` | On Tab and Shift-Tab, while `is_active()`. |
| `choose(index)` | When the user picks one of the options. |
| `cancel()` | On Escape. |

Each returns an `Update`. Make its `edits` one after another, and don't report them back. Then set
its `selection`, if it has one, draw its `highlights` and offer its `options`. A call fails with a
`Refusal` if its range runs backward or splits a character of the snippet, or its option isn't on
offer.

A session is a plain value, so for undo, save a copy with each version of the text and restore both.
Otherwise call `cancel()` before an undo. NOTES.md has the finer rules, such as who gets an edit
that crosses a blank's edge.

A key takes well under a millisecond in a template with 1,000 blanks and as many mirrors. Nothing is
limited, and blanks that each mirror the last one twice will double the text at every step, so
check templates that come from strangers.

## What's proved, and what's tested
These are proved, for calls that return:
- In the session's own copy of the text, every linked mirror always equals its blank, even in a
  suspended template or through other mirrors. Bringing them up to date changes no other text.
- A template's follow-up edits turn the text that the session believes the document has into the
  updated text, and change nothing before or after it.
- Within one template, typing at either edge of the active blank, or over all of it, goes to it.
- When a blank is overwritten, the blanks nested in it are removed, and no others. Tab and Shift-Tab
  only stop at blanks that remain, and skip none.
- An edit that's even partly outside every running template is followed by no edits, and it ends
  the session, unless it replaces nothing with nothing.
- `insert`, `edited` and `moved` only refuse a bad range, and a refused call changes nothing.

The rest is only tested: laying out a template, fitting an edit into the session's copy, which
mirrors get unlinked, the other rules for assigning edits and carets, choices, passing text between
nested templates, the highlights and the selection, and that nothing panics. The tests drive an
editor with its own document, and compare random sessions with a plain model.
