# snippet

A Stet package that runs the editing session after a template is inserted: numbered blanks to tab
through, defaults, choices, mirrors that repeat a blank, copies of it in another style, and further
templates nested in a blank. It has no editor of its own. You report edits and caret moves, and it
returns the follow-up edits and the ranges to highlight.

Add it with `stet add DIR editor/snippet`, where DIR is this folder.

```stet
import editor/snippet { Edit, Range, Session, Template }

fn main() {
  greeting = Template([:text("Hi "), :blank(1, [:text("name")]), :text(". Bye "), :mirror(1)])
  var document = "", session = Session()

  inserted = session.insert(greeting, Range.at(0))
  for change in inserted.edits { change.apply(edit document) }  // Hi name. Bye name

  // The user types over the selected default. Make their edit, and then report it.
  typed = Edit { range: inserted.selection else panic("insert always selects"), text: "Ann" }
  typed.apply(edit document)
  for change in session.edited(typed).edits { change.apply(edit document) }
  Console.print(document)  // Hi Ann. Bye Ann
}
```

demo/main.stet is a small editor to start from, with a choice and a nested template. Run it with
`stet run demo/main.stet`.

## Templates
`Template(parts)` fails with a `TemplateError` if the parts make no sense, as when a blank would
hold a mirror or a styled copy of itself.

| Part | What it is |
|-|-|
| `:text("Hi ")` | Literal text. |
| `:blank(1, [parts])` | A blank and its default, which may hold any parts. Tab goes by number, from 1 up. |
| `:choice(2, ["a", "b"])` | A blank with options. The first is its default, and the user may type anything. |
| `:mirror(1)` | A copy of blank 1 of the same template. |
| `:styled(1, :upper)` | A copy of blank 1 in a style. |
| `:exit` | Where the caret goes after the last blank. Without one, it goes to the end. |

## Styled copies
A styled copy shows a blank's whole text in another spelling. It may stand wherever a mirror may,
and is refused with the same errors, `mirror_without_blank` and `mirror_loop`.

```stet
getter = Template([
  :text("get"), :styled(1, :pascal), :text("() returns "), :blank(1, [:text("name")]),
])
```

That inserts "getName() returns name". Type "userId", and it's "getUserId() returns userId".

| `Style` | What it does | "userId list" becomes |
|-|-|-|
| `:upper` | All in upper case. | USERID LIST |
| `:lower` | All in lower case. | userid list |
| `:capitalized` | The first character in upper case, and the rest as it is. | UserId list |
| `:snake` | The words in lower case, joined by "_". | user_id_list |
| `:kebab` | The words in lower case, joined by "-". | user-id-list |
| `:constant` | The words in upper case, joined by "_". | USER_ID_LIST |
| `:pascal` | Each word in lower case and then capitalized, with nothing between. | UserIdList |
| `:camel` | As pascal, but the first word stays in lower case. | userIdList |

Case conversion is Unicode's full one, the same for every language, so "ß" in upper case is "SS".
Every ASCII character that isn't a letter or a digit separates words, and is dropped. A word also
begins at a capital that follows a small letter or a digit, or that's between a capital and a small
letter, in any script. So "parseHTTPReply" has the words "parse", "HTTP" and "Reply".

A style can't be undone, so **editing a styled copy never changes its blank.**
- An edit, a caret or an inserted template treats it as the text around it: literal text, or the
  default that it's in. So a caret in it doesn't make its blank active.
- Adding text inside it, or removing any of it, turns that one copy into ordinary text, with the
  change kept. Adding text at its edge leaves it linked.
- Otherwise it's like a mirror. Its highlight has `is_mirror` set, and gives its `style`. Tab never
  stops at it, it keeps its last text when its blank is removed, and it goes when the default around
  it is overwritten.

## Sessions
Keep one `Session` for each document. Offsets count **UTF-8 bytes** from the document's start.

| Call | When |
|-|-|
| `insert(template, range)` | To replace a range with a template. Inside a running one, it suspends that one. |
| `edited(edit)` | After every edit that the session didn't ask for, wherever it is. |
| `moved(selection)` | After the caret or the selection moves. |
| `next()`, `previous()` | On Tab and Shift-Tab, while `is_active()`. |
| `choose(index)` | When the user picks one of the options. |
| `cancel()` | On Escape. |

Each returns an `Update`. Make its `edits` one after another, and don't report them back. Then set
its `selection`, if it has one, draw its `highlights` and offer its `options`. A call fails with a
`Refusal` if its range runs backward or splits a character of the snippet, or its option isn't on
offer.

Reporting the selection where the session last put it or heard of it changes nothing, so you may
report it after every call.

Every edit in the snippet counts as typing, so its `selection` is a caret after the new text. After
a spelling fix, you may keep your own caret instead, and report it with `moved`. If the edit didn't
touch your caret or selection, and the next call reports that where it stood, allowing for the text
that changed, then the user hasn't moved. The blank that was active before the edit is active again,
and a rewording or typing in a mirror carries on. If the edit removed that blank or finished its
template, it's an ordinary move.

Where an empty blank touches another blank or a mirror, the empty one is preferred: a caret that
moves there makes it active, and so does a key, a paste or a template, which goes in it. But until
the caret moves there from elsewhere, the active blank keeps what's typed at its own edge and a
rewording carries on, even if you report the caret after every key.

An arrow key can't be told from a click, so a move from inside the active blank, edges included, to
one of its edges stays in that blank. That's a limit: from inside an empty blank's neighbor, use Tab
or Shift-Tab to reach it.

After an edit in a mirror the caret stays there, and a key, a paste or a template at that caret
carries on in the mirror, even if an empty blank touches it. Whatever ends a rewording ends this
too. Only where two copies of one blank touch may the caret move to the blank instead.

Typing just after a mirror that ends the snippet edits its blank, so a closing "!" there shows up in
every copy.

An edit's follow-ups can move what the next edit was aimed at, so call `cancel()` before Replace All
or an edit at several carets.

A session is a plain value, so for undo, save a copy with each version of the text and restore both.
Otherwise call `cancel()` before an undo. NOTES.md has the finer rules, such as who gets an edit
that crosses a blank's edge.

With 1,000 blanks side by side and as many mirrors, a key takes about 0.3 ms. If the mirrors repeat
blanks with hundreds of others nested in them, or hundreds of empty ones touch, it can take 10 ms,
and that grows with the square of their number. Building a template with a long chain of mirrors of
mirrors can take seconds, once it has many thousands of blanks. With 1,000 styled copies in place of
the mirrors, a key takes about 0.5 ms. Each key restyles them all, at up to 60 ms a megabyte.

Nothing is limited, and blanks that each mirror the last one twice will double the text at every
step, in `Template(parts)` or at the first key. So if a template comes from a stranger, limit its
parts before you build it, and refuse any mirror or styled copy that's in a default.

## Rewording
A key at the edge of a blank could be meant for either side. It usually goes to the blank, but
rewording carries on where it was. In "Hi Ann. Bye Ann", typing "Ciao " over "Bye " leaves both
names alone.

- An edit that goes to a template's literal text starts a rewording, even if it only deletes. A
  blank's default isn't literal text.
- An edit that then only adds text, at the caret that the last one left, goes right after that one's
  text. That's so at the edge of any blank or mirror, and at the snippet's start or end. The active
  blank stays as it was, and an empty blank, mirror or exit stays on its own side.
- A template that's inserted at that caret goes where a key would. When one that stands in another's
  literal text finishes with the caret at its end, a rewording starts there. That includes a
  template with no blanks.
- If two blanks touch at that caret, the key is placed as usual, so the active one gets it.
- Any other edit is placed as usual too, and ends the rewording unless it starts a new one. Tab,
  Shift-Tab, a choice, inserting a template, a move elsewhere and the template's end all end it.
- A move to where the caret already is doesn't end it. Nor does a refused call, or an edit that
  replaces nothing with nothing.

The rule has two limits:
- Someone who backspaces out of a blank into the literal text is rewording, until they move the
  caret or press Tab. What they type in the meantime doesn't go in the blank.
- An empty blank beside another counts as two blanks that touch, and so stops a rewording.

## What's proved, and what's tested
These are proved of the session's own calls, at any depth of nesting. They suppose that you report
every edit, and make the ones that you're given. In this section, "mirror" includes a styled copy.

An edit or a caret goes to the innermost template that it's inside, and only that template's blanks
can get it. So an outer template's empty blank takes nothing from a nested one's blank. A caret at a
template's very start or end is only inside it at a blank or a mirror without a style, or while a
rewording carries on there.

- **Your document keeps up.** Once a call's edits are made, it has `text()` at `range()`. Follow-up
  edits stay within the snippet, and never split a character.
- **Mirrors match.** The highlights are exactly the blanks and linked mirrors of the running
  templates, with their states and styles. In your document, each mirror reads like the blank with
  its number, in its style if it has one. What each style makes of a text is only tested.
- **Links last.** Every blank in the parts is in the template, and every mirror starts out linked.
  An edit only removes the blanks that it overwrites. It only unlinks a mirror that it overwrites or
  cuts into, or whose blank it removes.
- **A styled copy passes nothing on.** If an edit or an inserted template adds text inside one, or
  removes some of it and nothing else, the copy becomes ordinary text with just that change, and its
  blank's text stays as it was.
- **Nothing else changes.** Apart from linked mirrors, the snippet loses just what an edit replaced,
  and gains just what was typed. A blank or a mirror that was before or after the replaced text is
  on that side of the new text, even if it's empty. If a mirror passes the edit on, all that happens
  in its blank.
- **The active blank gets what's typed** at either of its edges, or over all of it, and stays
  active, unless the key carries a rewording on. Outside it, only linked mirrors change. Overwriting
  it removes the blanks nested in it, and no others.
- **An empty blank is preferred.** A key, a paste or a template at an empty blank goes in it and
  makes it active, unless the active blank is there too, or it carries on a rewording or typing in a
  mirror. Outside it, only linked mirrors change. Of several there, it's the leftmost, and then the
  innermost.
- **A click reaches that empty blank,** and makes it active, unless it's nested in the active one.
  The caret has to come from elsewhere, going by the last selection that you reported or were given,
  and not by a move within the active blank. One from inside that to its edge leaves it active.
- **Reporting the caret again changes nothing.** If you report the last selection that you reported
  or were given, the session stays exactly as it was.
- **A spelling fix keeps the active blank.** After an edit that doesn't touch your selection, the
  session notes which blank was active, unless the edit removed it or finished its template. If the
  next move is to where the session reckons that your selection stands, that blank is active again,
  and no text, blank or link changes. The rules here on other moves don't apply to that one.
- **Rewording carries on where it was.** Unless two blanks touch there, a key or a template at its
  caret goes right after the last edit's text, or the finished template's. None of the reworded
  template's blanks or mirrors changes, the same blank is active there, and every template goes on.
  A rewording starts and ends just as described above, given what goes to literal text.
- **Tab goes in order.** `insert` selects the lowest blank. `next` and `previous` select the nearest
  remaining one by number, and skip none.
- **An outer template carries on.** While it's suspended, it keeps its blanks, its active blank and
  its links, apart from a styled copy that the nested template adds text inside. Tab after the
  nested template's last blank resumes it as it is, unless it has no blank left. Inserting at the
  active blank's edge, or over it, leaves that blank active.
- **An edit outside ends the session.** If it's even partly outside every running template, no edits
  follow it. Any other edit only finishes the templates that it's outside of, and those that have no
  blank left. An edit that replaces nothing with nothing is ignored.
- **Only bad calls are refused,** and they change nothing. `insert`, `edited` and `moved` take any
  range that's really in your document. `choose` takes every option on offer, and the blank then has
  that text.
- **No call panics or runs forever,** whatever the template, the offsets or the order of the calls.

That last proof doesn't cover running out of memory, or say how long a call takes. Two helpers test
their arguments at run time, and panic on a caller's mistake: `Edit.apply`, if the range isn't in
the document or splits a character, and `Range.shifted`, if an offset would overflow. `stet add`
counts two loops that may not end, since it doesn't run their proofs. `stet prove deps` does.

The rest is only tested:
- That a template has its parts' text, options and nesting, in their order, with each style at its
  own copy, and which templates are refused.
- What becomes of a nested template's text when an edit removes its last blank. The rules above on
  what an edit changes are proved if the template that gets it is still running afterward.
- That a styled copy's blank stays as it was when the text comes by way of a mirror of the default
  around that copy, or from an empty template that was inserted inside it.
- Whether a blank or the literal text gets an edit, and which blank, unless it's at the active one's
  edges, is over all of it, goes to a preferred empty blank, or carries a rewording on. Also that an
  edit in a mirror without a style goes to its blank at all, and that typing carries on there.
- Which blank a caret move makes active, unless it's to a preferred empty one, and where the caret
  goes after an edit that leaves no rewording.
- Where your own selection stands after a spelling fix, and that a rewording or typing in a mirror
  carries on once you report it.
- That follow-up edits leave the text around the mirrors alone, and don't just rewrite it as it was.
- Where the exit is, and when it's overwritten.
- That a template with no blanks left is finished by the edit that removed them.
- The order of the highlights, that none comes twice, and the reason that a refusal gives.

The tests drive an editor with its own document, and compare random sessions with a plain model.
The claims are in snippet.stet, and the terms that they use are in core/session_terms.stet and
core/form_terms.stet.
