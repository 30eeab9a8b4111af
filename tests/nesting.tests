import snippet { Edit, Range }
import ./editor { snippet_at_1 }

test "a nested template suspends the outer one, which then carries on" {
  var editor = snippet_at_1("[1:x] = [2:y];")
  editor.insert("f([1:a], [2:b])")
  expect editor.screen() == "<f([a], b) = y;>"
  expect editor.marks() == "~1=f(a, b) ~2=y *1=a 2=b"
  expect editor.highlights.map(each => each.depth) == [0, 0, 1, 1]
  editor.shift_tab()
  editor.tab()
  expect editor.screen() == "<f(a, [b]) = y;>"
  editor.tab()
  expect editor.screen() == "<f(a, b)| = y;>" and editor.marks() == "*1=f(a, b) 2=y"
  editor.tab()
  expect editor.screen() == "<f(a, b) = [y];>"
}

test "the mirrors of every suspended template keep up" {
  var editor = snippet_at_1("$1 [1:x] $1")
  editor.insert("$1+[1:y]")
  editor.insert("([1:z]$1)")
  editor.type_in("ab")
  expect editor.screen() == "<(abab)+(abab) (abab)+(ab|ab) (abab)+(abab)>"
}

test "a key in a nested template brings edits of the mirrors, and of no text around them" {
  var editor = snippet_at_1("$1; [1:x];")
  editor.insert("([1:a], $1)")
  update = editor.session.edited(Edit { range: Range.at(11), text: "b" })
  expect update.edits == [
    Edit { range: Range { start: 14, end: 15 }, text: "ab" },
    Edit { range: Range { start: 1, end: 7 }, text: "(ab, ab)" },
  ]
}

test "inserting over a default removes the blanks in it, and inserting beside them doesn't" {
  var editor = snippet_at_1("[1:a[2:b]]")
  is_beside = each(false, true)
  if is_beside { editor.click(1) }
  editor.insert("[1:x]")
  expect editor.marks() == if is_beside { "~1=xab ~2=b *1=x" } else { "~1=x *1=x" }
}

test "typing at the edge of a nested blank goes to it, and not to an outer one" {
  var editor = snippet_at_1("[2:a][1:][3:b]")
  editor.insert("[1:]")
  editor.type_in("xy")
  expect editor.marks() == "~2=a ~1=xy ~3=b *1=xy"
}

test "typing just after a nested template ends it, and goes to the blank that it was in" {
  var editor = snippet_at_1("[2:a][1:][3:b]")
  editor.insert("([1:x])")
  editor.replace(5, 5, "!")
  expect editor.marks() == "2=a *1=(x)! 3=b"
}

test "a click in an outer blank resumes its template, and one in literal text doesn't" {
  var editor = snippet_at_1("[1:], [2:b]")
  editor.insert("f([1:x])")
  editor.click(each(0, 2, 6))
  expect editor.marks() == "~1=f(x) ~2=b *1=x"
  editor.click(7)
  expect editor.marks() == "1=f(x) *2=b"
}

test "a template that's inserted outside the snippet takes its place" {
  var editor = snippet_at_1("[1:a] $1")
  editor.click(0)
  editor.insert("[1:b]")
  expect editor.screen() == "[b]<a a>" and editor.marks() == "*1=b"
}

test "a template that's inserted in a mirror is filled in at its blank" {
  var editor = snippet_at_1("$1 [1:a]")
  editor.select(1, 2)
  editor.insert("f([1:x])")
  editor.type_in("yz")
  expect editor.screen() == "<f(yz) f(yz|)>"
}

test "a template without blanks is just typed into the blank" {
  var editor = snippet_at_1("[1:a] $1")
  editor.insert("($0)")
  expect editor.screen() == "<(|) ()>" and editor.marks() == "*1=() *$1=()"
}

test "a nested choice hides the outer one's options" {
  var editor = snippet_at_1("(1?a,b) $1")
  editor.insert("-(1?c,d)")
  editor.choose(1)
  expect editor.screen() == "<-d| -d>" and editor.options == ["c", "d"]
  editor.tab()
  expect editor.options == ["a", "b"]
}

test "a template that replaces all of another's blanks leaves nothing to resume" {
  var editor = snippet_at_1("([1:a], [2:b])")
  editor.select(2, 6)
  editor.insert("[1:x]")
  editor.tab()
  expect editor.screen() == "<(x|)>" and not editor.session.is_active()
}
