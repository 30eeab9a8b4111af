// Sizes and offsets that random sessions don't reach.
import snippet { Edit, Part, Range, Session, Template }
import ./editor { Editor, snippet_at_1, template_of }

test "a key reaches the end of a long chain of mirrors that runs backward" {
  var parts = List<Part>()
  for number in reverse 2..=1000 { parts.push(:blank(number, [:mirror(number - 1)])) }
  parts.push(:blank(1, []))

  var editor = Editor { document: "", selection: Range.at(0) }
  editor.carry_out(editor.session.insert(Template(parts), editor.selection))
  editor.type_in("x")
  expect editor.document == "x".repeat(1000)
}

test "one key overwrites a thousand levels of defaults" {
  var parts: List<Part> = [:text("a")]
  for number in reverse 1..=1000 { parts = [:blank(number, parts)] }

  var editor = Editor { document: "", selection: Range.at(0) }
  editor.carry_out(editor.session.insert(Template(parts), editor.selection))
  editor.type_in("x")
  expect editor.marks() == "*1=x"
}

test "templates nest deeply, and finish one at a time" {
  var editor = snippet_at_1("([1:])")
  for _ in 1..200 { editor.insert("([1:])") }
  editor.type_in("x")
  for _ in 1..200 { editor.tab() }
  expect editor.session.is_active()
  editor.tab()
  expect editor.screen() == "<{"(".repeat(200)}x{")".repeat(200)}|>"
}

test "a large paste is mirrored" {
  var editor = snippet_at_1("[1:] $1")
  pasted = "é\r\n".repeat(250_000)
  editor.replace(1, 1, pasted)
  expect editor.document == "<{pasted} {pasted}>"
}

test "any offsets are taken or refused without a panic" (at: Int, change: Edit, selection: Range) {
  var session = Session()
  _ = session.insert(template_of("é[1:ü[2:]] $1"), Range.at(at)) catch _ { return }
  _ = session.moved(selection) catch _ { return }
  _ = session.edited(change) catch _ { return }
  _ = session.next()
}

test "a large paste is styled" {
  var editor = snippet_at_1("[1:] <1 constant>")
  pasted = "straßeName ".repeat(50_000)
  editor.replace(1, 1, pasted)
  expect editor.document == "<{pasted} {"STRASSE_NAME_".repeat(50_000).trim_suffix("_")}>"
}
