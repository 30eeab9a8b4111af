// A tiny editor in which a support agent fills in a reply. It prints the document after each step,
// with brackets around the selection or a bar at the caret.
import snippet { Edit, Range, Session, Template, Update }

type Editor { document: Text = "", selection: Range = Range.at(0), session: Session = Session() }

fn Editor.insert(edit self, template: Template) {
  @carry_out("insert", @session.insert(template, @selection))
}

// The editor makes the user's edit itself, and then tells the session.
fn Editor.type_in(edit self, text: Str) {
  change = Edit { range: @selection, text }
  change.apply(edit @document)
  @selection = Range.at(change.range.start + text.size)
  @carry_out("type", @session.edited(change))
}

fn Editor.tab(edit self) { @carry_out("tab", @session.next()) }

fn Editor.choose(edit self, index: Int) { @carry_out("choose", @session.choose(index)) }

fn Editor.carry_out(edit self, step: Str, update: Update) {
  for change in update.edits { change.apply(edit @document) }
  @selection = update.selection else @selection

  // A real editor would also draw update.highlights here.
  selected = @document[@selection.start..@selection.end]
  marked = if selected.is_empty() { "|" } else { "[{selected}]" }
  menu = if update.options.is_empty() { "" } else { "  ({update.options.join(" / ")})" }
  line = "{@document[..@selection.start]}{marked}{@document[@selection.end..]}"
  Console.print("{step.pad_end(7)}{line}{menu}")
}

fn main() {
  reply = Template([
    :text("Hi "),
    :blank(1, [:text("name")]),
    :text(", we've "),
    :choice(2, ["shipped", "refunded"]),
    :text(" "),
    :blank(3, [:text("your "), :blank(4, [:text("item")])]),
    :text(". Thanks, "),
    :mirror(1),
    :text("!"),
  ])

  order = Template([:text("order #"), :blank(1, [:text("0000")])])

  var editor = Editor {}
  editor.insert(reply)
  editor.type_in("Zoë")
  editor.tab()
  editor.choose(1)
  editor.tab()

  // This overwrites blank 3's default, so Tab won't stop at blank 4.
  editor.insert(order)
  editor.type_in("4711")
  editor.tab()
  editor.tab()
}
