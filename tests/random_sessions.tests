// Drives the package and the model through the same random sessions.
import random
import snippet { Range }
import ./editor { Editor }
import ./generators { largest_document, take_step }
import ./model { Model }

test "a session agrees with the model" (seed: u64) { run_session(seed) }

fn run_session(seed: u64) {
  var rng = random.new(seed)
  var editor = Editor { document: "<>", selection: Range.at(0) }, model = Model("<>")
  for _ in 0..25 {
    take_step(edit editor, edit model, edit rng)
    expect editor.document == model.document().utf8_lossy()
    expect editor.selection == model.selection
    expect editor.highlights == model.highlights()
    expect editor.options == model.options()
    expect editor.session.is_active() == not editor.highlights.is_empty()
    if editor.document.size > largest_document { return }
  }
}
