// Rewording the literal text carries on where it was, though the next key is at an edge.
import random
import snippet { Edit, Range }
import ./editor { Editor, depth_of, expect_alike, innermost_at, snippet_at_0, template_of }
import ./generators { some_editors, some_range_in, some_text }

test "rewording the text before a mirror leaves it and its blank alone" {
  var editor = snippet_at_0("Hi [1:Ann]. Bye $1")
  if each(false, true) {
    editor.select(8, 12)
  } else {
    editor.click(12)
    for _ in 0..4 { editor.backspace() }
  }

  editor.reports_keys = each(false, true)
  editor.type_in("Ciao ")
  expect editor.screen() == "Hi Ann. Ciao |Ann" and editor.selection == Range.at(13)
  expect editor.marks() == "*1=Ann *$1=Ann"
}

test "after a rewording, the active blank only gets a key at its edge once the caret has moved" {
  var editor = snippet_at_0("Dear [1:Ann], thanks. Bye $1")
  editor.click(9)
  editor.backspace()
  editor.type_in(":")
  expect editor.document == "Dear Ann: thanks. Bye Ann"
  editor.click(8)
  editor.type_in("e")
  expect editor.document == "Dear Anne: thanks. Bye Anne"
}

test "the snippet's end counts as inside, until the rewording is over" {
  var editor = snippet_at_0("Dear [1:Ann], about [2:it]. Thanks")
  editor.select(20, 26)
  editor.type_in("Cheers")
  editor.tab()
  expect editor.screen() == "Dear Ann, about [it]. Cheers"
  editor.click(26)
  editor.type_in("!")
  expect editor.document == "Dear Ann, about it. Cheers!" and not editor.session.is_active()
}

test "the snippet's start counts as inside during a rewording" {
  var editor = snippet_at_0("Hi [1:Ann], about [2:it].")
  editor.click(2)
  editor.backspace()
  editor.backspace()
  editor.type_in("Yo")
  editor.tab()
  expect editor.screen() == "Yo Ann, about [it]."
}

test "a nested template can be reworded, and the outer mirrors keep up" {
  var editor = snippet_at_0("([1:x]) $1")
  editor.insert("Hi [1:Ann]. Bye $1")
  editor.select(9, 13)
  editor.type_in("Ciao ")
  expect editor.document == "(Hi Ann. Ciao Ann) Hi Ann. Ciao Ann"
  expect editor.marks() == "~1=Hi Ann. Ciao Ann ~$1=Hi Ann. Ciao Ann *1=Ann *$1=Ann"
}

test "where two blanks touch at a rewording's caret, the active one gets the key" {
  var editor = snippet_at_0("[1:a] [2:b] $1")
  editor.select(1, 2)
  editor.backspace()
  editor.type_in("-")
  expect editor.document == "a-b a-" and editor.marks() == "*1=a- 2=b *$1=a-"
}

test "a blank and one inside it don't count as touching, and so don't stop a rewording" {
  var editor = snippet_at_0(each("[1:a[2:b]], $1", "[1:[2:ab]], $1", "[1:ab[2:]], $1"))
  editor.replace(2, 3, "")
  editor.type_in(":")
  expect editor.document == "ab: ab"
}

test "blanks that touch in a suspended template don't stop a rewording" {
  var editor = snippet_at_0("[1:x][2:y]")
  editor.insert("[1:a].")
  editor.select(1, 2)
  editor.type_in("?!")
  expect editor.marks() == "~1=a?! ~2=y *1=a"
}

test "backspacing out of a blank starts a rewording" {
  var editor = snippet_at_0("Hi [1:A]. $1")
  editor.click(4)
  editor.backspace()
  editor.backspace()
  editor.type_in(" Bo")
  expect editor.document == "Hi Bo. " and editor.marks() == "*1= *$1="
}

test "editing a default starts no rewording, so the next key goes in front of an empty blank" {
  var editor = snippet_at_0("[1:a[2:]b]")
  editor.replace(1, 2, "")
  editor.type_in("x")
  editor.tab()
  expect editor.screen() == "ax|" and editor.marks() == "1=ax *2="
}

test "a rewording carries on where an empty blank touches a mirror" {
  var editor = snippet_at_0("[1:Ann]. Bye [2:]$1")
  editor.select(5, 9)
  editor.type_in("Ciao ")
  expect editor.document == "Ann. Ciao Ann" and editor.marks() == "*1=Ann 2= *$1=Ann"
}

// The user is rewording, with the caret at the edge of an empty choice that's active.
fn after_choice() -> Editor {
  var editor = snippet_at_0("(1?,b), é $1")
  editor.replace(0, 1, "")
  editor
}

test "a refused call or an ignored edit leaves the rewording as it was" {
  var editor = after_choice()
  inside = Range.at(2)
  expect editor.session.moved(inside) fails :splits_character(2)
  expect editor.session.edited(Edit { range: inside, text: "x" }) fails :splits_character(2)
  expect editor.session.insert(template_of("x"), inside) fails :splits_character(2)
  expect editor.session.choose(2) fails :no_such_option(2)
  editor.replace(3, 3, "")
  editor.replace(0, 0, ":")
  expect editor.document == ": é " and editor.marks() == "*1= *$1="
}

test "Shift-Tab, a choice or a move ends a rewording, even if the caret ends up where it was" {
  var editor = after_choice()
  match each(0..3) {
    0 => editor.shift_tab()
    1 => editor.choose(0)
    else => {
      editor.click(1)
      editor.click(0)
    }
  }

  editor.type_in("x")
  expect editor.document == "x é x"
}

test "during a rewording, an option goes in its blank and not in the literal text" {
  var editor = after_choice()
  editor.choose(1)
  expect editor.document == "b é b"
}

test "an empty blank beside another counts as two that touch, and stops a rewording" {
  var editor = snippet_at_0("[1:Ann], bye [2:][3:you]")
  editor.select(5, 9)
  editor.type_in("see ")
  expect editor.document == "Ann, see you" and editor.marks() == "1=Ann *2=ee  3=you"
}

test "in the literal text, a key carries on from the last edit, whether or not it's reported" (
  seed: u64,
) {
  var rng = random.new(seed)
  for editor in some_editors(10, edit rng) {
    whole = editor.session.range() else never
    for _ in 0..5 {
      range = some_range_in(whole, editor.document, 3, edit rng)
      text = some_text(edit rng)
      if range.is_empty() and text.is_empty() { continue }
      if not innermost_at(editor, range).is_empty() { continue }

      var one_by_one = copy editor, together = copy editor
      one_by_one.replace(range.start, range.end, text)
      if depth_of(one_by_one) != depth_of(editor) { continue }

      // Two blanks that touch get the key instead. The model tells those from nested ones.
      if innermost_at(one_by_one, one_by_one.selection).count(each => not each.is_mirror) > 1 {
        continue
      }

      for key in ["!", "é"] {
        if rng.below(2) == 0 { one_by_one.click(one_by_one.selection.end) }
        one_by_one.type_in(key)
      }

      together.replace(range.start, range.end, "{text}!é")
      expect_alike(one_by_one, together)
    }
  }
}

// ---- A template that's inserted in the literal text is a way of rewording it ----

test "a template carries a rewording on, even if it has no text, and so does the next key" {
  (notation, document) = each(("b", "bx é "), ("", "x é "))
  var editor = after_choice()
  editor.insert(notation)
  editor.type_in("x")
  expect editor.document == document and editor.marks() == "*1= *$1="
}

test "a rewording passes from a template that it finishes to the literal text around it" {
  var editor = snippet_at_0("[1:a] x")
  editor.select(2, 3)
  editor.insert("([1:b])")
  editor.replace(2, 5, "c")
  expect editor.marks() == "*1=a"
  editor.type_in("d")
  expect editor.document == "a cd" and editor.marks() == "*1=a"
}

fn with_bye_selected() -> Editor {
  var editor = snippet_at_0("Hi [1:Ann]. Bye $1")
  editor.reports_keys = each(false, true)
  editor.select(8, 12)
  editor
}

test "typing over a template in the literal text doesn't spill into the name" {
  var editor = with_bye_selected()
  editor.insert("[1:Ciao] ")
  editor.select(8, 13)
  editor.type_in("Love ")
  expect editor.document == "Hi Ann. Love Ann"
}

test "neither a template at a rewording's caret nor what's typed after it spills into the name" {
  var editor = with_bye_selected()
  editor.replace(8, 12, "")
  editor.insert("Ciao ")
  expect editor.screen() == "Hi Ann. Ciao |Ann"
  editor.type_in("dear ")
  expect editor.document == "Hi Ann. Ciao dear Ann"
}

test "a rewording starts at the template's end, whether Tab or a move finishes it" {
  var editor = with_bye_selected()
  editor.insert("[1:Ciao] ")
  if each(false, true) { editor.tab() } else { editor.click(13) }
  editor.type_in("dear ")
  expect editor.document == "Hi Ann. Ciao dear Ann" and editor.marks() == "*1=Ann *$1=Ann"
}

test "no rewording starts if a template finishes with the caret away from its end" {
  var editor = snippet_at_0("[1:Ann], bye $1")
  editor.select(3, 4)
  editor.insert("$0([1:x])")
  if each(false, true) { editor.tab() } else { editor.replace(3, 5, "") }
  editor.type_in("e")
  expect editor.marks() == "*1=Anne *$1=Anne"
}

test "no rewording starts after a template that stood in a blank" {
  var editor = snippet_at_0("[1:a]$1")
  editor.insert(each("b", "[1:b]"))
  if editor.marks().has('~') { editor.tab() }
  editor.type_in("c")
  expect editor.marks() == "*1=bc *$1=bc"
}

test "a template carries a rewording on at the snippet's end" {
  var editor = snippet_at_0("[1:a] x")
  editor.replace(2, 3, "")
  editor.insert("([1:b])")
  expect editor.marks() == "~1=a *1=b"
  editor.tab()
  editor.type_in("!")
  expect editor.document == "a (b)!" and editor.marks() == "*1=a"
}

test "where two blanks touch at a rewording's caret, the active one gets a template" {
  var editor = snippet_at_0("[1:a] [2:b] $1")
  editor.replace(1, 2, "")
  editor.insert("-")
  expect editor.marks() == "*1=a- 2=b *$1=a-"
}

test "a move that finishes a template at its end starts a rewording, though a blank is there" {
  var editor = snippet_at_0("[1:Ann], re [2:] ($2)")
  editor.select(5, 8)
  editor.insert("[1:about] ")
  editor.click(11)
  expect editor.marks() == "1=Ann *2= *$2="
  editor.type_in("our ")
  expect editor.document == "Ann, about our  ()" and editor.marks() == "1=Ann *2= *$2="
  editor.click(0)
  editor.click(15)
  editor.type_in("plan")
  expect editor.document == "Ann, about our plan (plan)"
}

test "in the literal text, a template and the keys around it go where a paste would" (seed: u64) {
  var rng = random.new(seed)
  for editor in some_editors(15, edit rng) {
    range = some_range_in(editor.session.range() else never, editor.document, 3, edit rng)
    if range.is_empty() or not innermost_at(editor, range).is_empty() { continue }

    var pasted = copy editor, inserted = copy editor
    text = some_text(edit rng)
    inserted.replace(range.start, range.end, text)
    if depth_of(inserted) != depth_of(editor) { continue }
    if innermost_at(inserted, inserted.selection).count(each => not each.is_mirror) > 1 { continue }

    // The template finishes at once, by Tab, or by losing its blank.
    way = rng.below(3)
    inserted.insert(["a.", "[1:a].", "([1:])"][way])
    if way == 1 { inserted.tab() }
    if way == 2 {
      inserted.replace(inserted.selection.end - 1, inserted.selection.end + 1, "a.")
    }

    inserted.type_in("!é")
    pasted.replace(range.start, range.end, "{text}a.!é")
    expect_alike(inserted, pasted)
  }
}
