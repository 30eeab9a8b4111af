// Where an empty blank touches another blank or a mirror, the empty one is preferred.
import snippet { Range }
import ./editor { Editor, snippet_at_0 }

fn after_tabs(notation: Str, count: Int) -> Editor {
  var editor = snippet_at_0(notation)
  for _ in 0..count { editor.tab() }
  editor
}

test "a click on an empty blank makes it active, and it gets what's typed" {
  var editor = after_tabs("[1:Ann][2:], see [3:you]. Bye $1", 2)
  editor.click(3)
  expect editor.active_number() == 2
  editor.type_in(" Lee")
  expect editor.document == "Ann Lee, see you. Bye Ann"
  editor.tab()
  expect editor.screen() == "Ann Lee, see [you]. Bye Ann"
}

test "an edit that removes some of an empty blank's neighbor goes to the neighbor" {
  var editor = after_tabs("[1:Ann][2:], see [3:you]. Bye $1", 2)
  editor.select(2, 3)
  editor.type_in("a")
  expect editor.document == "Ana, see you. Bye Ana" and editor.active_number() == 1
}

test "an empty blank is preferred to a mirror, even one of the active blank" {
  var editor = snippet_at_0("[1:Ann], bye $1[2:].")
  if each(true, false) { editor.click(12) } else { editor.selection = Range.at(12) }
  editor.type_in(" Lee")
  expect editor.document == "Ann, bye Ann Lee." and editor.marks() == "1=Ann $1=Ann *2= Lee"
  expect editor.highlights[2].range == Range { start: 12, end: 16 }
}

test "a paste goes in an empty blank with no caret move" {
  var editor = after_tabs("[1:a][2:] $2 [3:c]", 2)
  editor.replace(1, 1, "xy")
  expect editor.document == "axy xy c" and editor.active_number() == 2
}

test "of several empty blanks, the leftmost gets the key" {
  var editor = after_tabs("[1:a][2:][3:] $2-$3 [4:d]", 3)
  editor.click(1)
  editor.type_in("x")
  expect editor.document == "ax x- d"
}

test "within the leftmost empty blank, the innermost gets the key, on either side of a neighbor" {
  (notation, at, marks) = each(
    ("[2:a][3:[4:][5:]][6:] [1:]", 1, "2=a 3=x *4=x 5= 6= 1="),
    ("[2:a][3:[4:]b] [1:]", 1, "2=a 3=xb *4=x 1="),
    ("[2:[3:a][4:]] [1:]", 1, "2=ax 3=a *4=x 1="),
    ("[1:a] [2:[3:]]$1", 2, "1=a 2=x *3=x $1=a"),
  )

  var editor = snippet_at_0(notation)
  editor.replace(at, at, "x")
  expect editor.marks() == marks
}

test "a template goes in an empty blank, which is active once that's finished" {
  var editor = after_tabs("[1:f][2:] $1 [3:x]", 2)
  editor.selection = Range.at(1)
  editor.insert("([1:y])")
  expect editor.screen() == "f([y]) f x"
  editor.tab()
  expect editor.marks() == "1=f *2=(y) $1=f 3=x"
}

test "an empty mirror or styled copy isn't preferred" {
  var editor = after_tabs(each("[1:a]$2-[2:]-[3:c]", "[1:a]<2 upper>-[2:]-[3:c]"), 2)
  editor.click(1)
  editor.type_in("x")
  expect editor.document == "ax--c" and editor.active_number() == 1
}

test "the spot where a mirror shows an empty blank isn't preferred" {
  var editor = snippet_at_0("[2:a[3:]] $2[4:b] [1:]")
  editor.replace(3, 3, "x")
  expect editor.marks() == "2=a 3= $2=a *4=xb 1="
}

test "the active blank keeps a key or a caret at an empty one that's nested in it" {
  var editor = snippet_at_0(each("[1:a[2:]]", "[1:a[2:]][3:b]", "[1:[3:a][2:]b]", "[1:a[2:]][3:]"))
  if each(false, true) { editor.click(1) }
  editor.replace(1, 1, "x")
  expect editor.active_number() == 1
}

test "an outer template's empty blank takes nothing from a nested template" {
  var editor = snippet_at_0("[1:a][2:]")
  editor.insert("[1:b] [2:c]")
  if each(false, true) { editor.click(3) }
  editor.replace(3, 3, "x")
  expect editor.marks() == "~1=b cx ~2= 1=b *2=cx"
}

test "a word that's begun in the active blank stays there, though an empty one touches it" {
  var editor = snippet_at_0("[1:Ann][2:]. Bye $1")
  editor.reports_keys = each(false, true)
  editor.type_in("Bob")
  expect editor.marks() == "*1=Bob 2= *$1=Bob"
}

test "a click on an empty blank takes the caret from the active one, on either side" {
  (notation, at, document) =
    each(("[1:Ann][2:] $1", 3, "Annxy Ann"), ("[2:][1:Ann] $1", 0, "xyAnn Ann"))
  var editor = snippet_at_0(notation)
  editor.click(5)
  for _ in 0..each(1, 2) { editor.click(at) }
  expect editor.active_number() == 2
  editor.type_in("xy")
  expect editor.document == document
}

test "the Right arrow stays in the active blank, and a move from outside reaches the empty one" {
  var editor = snippet_at_0("[1:Ann][2:] $1")
  editor.reports_keys = each(false, true)
  editor.click(3)
  editor.type_in("a")
  expect editor.document == "Anna Anna"
  editor.click(5)
  editor.click(4)
  editor.type_in(" Lee")
  expect editor.document == "Anna Lee Anna" and editor.active_number() == 2
}

test "a caret that comes back to an empty blank only reaches it from outside the active one" {
  (start, end, number) = each((0, 0, 1), (2, 2, 1), (1, 3, 1), (4, 4, 2), (2, 4, 2))
  var editor = snippet_at_0("[1:Ann][2:], hi")
  editor.type_in("Bob")
  editor.select(start, end)
  editor.click(3)
  expect editor.active_number() == number
}

test "the Left arrow stays in the active blank, and Tab reaches the empty one" {
  var editor = snippet_at_0("[2:][1:Ann] $1")
  editor.click(0)
  expect editor.active_number() == 1
  editor.tab()
  expect editor.screen() == "|Ann Ann" and editor.active_number() == 2
}

test "an arrow out of a nested template stays in the blank that it was inserted in" {
  var editor = snippet_at_0("[1:a][2:]")
  editor.insert("([1:x])")
  editor.click(3)
  expect editor.marks() == "*1=(x) 2="
}

test "the empty blank that Tab reached gets a key or a template, though it isn't the leftmost" {
  var editor = after_tabs("[1:a][2:][3:]", 2)
  if each(false, true) { editor.type_in("x") } else { editor.insert("x") }
  expect editor.marks() == "1=a 2= *3=x"
}
