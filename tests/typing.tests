// Which blank gets an edit. Empty blanks, mirrors and rewording have their own files.
import random
import ./editor { snippet_at_1, takes_keys }
import ./generators { some_editors, some_range_in, some_text }

test "typing where two blanks touch goes to the active one" {
  var editor = snippet_at_1("[1:a][2:b]")
  editor.replace(2, 2, "x")
  expect editor.marks() == "*1=ax 2=b"
  editor.tab()
  editor.replace(3, 3, "y")
  expect editor.marks() == "1=ax *2=yb"
}

test "empty blanks at one offset each get their own text" {
  var editor = snippet_at_1("[2:][1:][3:]")
  for text in ["b", "a", "c"] {
    editor.type_in(text)
    editor.tab()
  }

  expect editor.screen() == "<abc|>"
}

test "typing where a blank and one inside it touch goes to the active one" {
  var editor = snippet_at_1("[1:a[2:b]]")
  editor.replace(3, 3, "x")
  expect editor.marks() == "*1=abx 2=b"
  editor.tab()
  editor.replace(2, 2, "y")
  expect editor.marks() == "1=aybx *2=yb"
}

test "an edit in another blank makes the innermost one active, or the left of two" {
  var editor = snippet_at_1("[1:a] [2:b[3:c]][4:d]")
  editor.replace(5, 5, "x")
  expect editor.marks() == "1=a 2=bcx *3=cx 4=d"
}

test "an edit that's really inside a nested blank goes to it" {
  var editor = snippet_at_1("[1:f([2:ab])] $2")
  editor.replace(4, 4, "x")
  expect editor.marks() == "1=f(axb) *2=axb *$2=axb"
}

test "literal text can be reworded" {
  var editor = snippet_at_1("Hi [1:a], [2:b]")
  editor.replace(2, 3, "ello")
  editor.tab()
  expect editor.screen() == "<Hello a, [b]>"
}

test "an edit that replaces nothing with nothing is ignored" {
  var editor = snippet_at_1("[1:a] [2:b]")
  at = each(0, 3)
  editor.replace(at, at, "")
  expect editor.marks() == "*1=a 2=b"
}

test "in a blank or a mirror, the next key carries on from the last edit" (seed: u64) {
  var rng = random.new(seed)
  for editor in some_editors(10, edit rng) {
    for highlight in editor.highlights.filter(takes_keys) {
      range = some_range_in(highlight.range, editor.document, 6, edit rng)
      text = some_text(edit rng)
      if range.is_empty() and text.is_empty() { continue }

      var one_by_one = copy editor, together = copy editor
      one_by_one.replace(range.start, range.end, text)
      var reported = copy one_by_one
      reported.click(reported.selection.end)
      reported.type_in("!")
      one_by_one.type_in("!")
      together.replace(range.start, range.end, "{text}!")
      expect one_by_one.document == together.document
      expect reported.document == together.document
    }
  }
}
