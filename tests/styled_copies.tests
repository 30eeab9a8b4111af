// A styled copy follows its blank, but an edit treats it as the text around it.
import random
import snippet { Highlight, Range, Style }
import ./editor { Editor, snippet_at_0, template_of }
import ./generators { some_editors, some_range_in }

test "a styled copy follows what's typed, and Tab doesn't stop at it" {
  var editor = snippet_at_0("get<1 capitalized>() returns [1:name], or [2:null]")
  expect editor.document == "getName() returns name, or null"
  editor.type_in("userId")
  expect editor.document == "getUserId() returns userId, or null"
  expect editor.selection == Range.at(26)
  expect editor.highlights[0] == Highlight {
    range: Range { start: 3, end: 9 },
    depth: 0,
    number: 1,
    is_mirror: true,
    state: :active,
    style: :capitalized,
  }

  editor.tab()
  expect editor.screen() == "getUserId() returns userId, or [null]"
}

test "a styled copy in front of its blank shows the default, and then what's typed" {
  var editor = snippet_at_0("get<1 pascal>() returns [1:name]")
  expect editor.document == "getName() returns name"
  editor.type_in("userId")
  expect editor.document == "getUserId() returns userId"
}

fn in_each_style(keys: Str) -> Editor {
  var editor = snippet_at_0("[1:x]" + Style.all.map(style => "|<1 {style.name}>").join(""))
  editor.type_in(keys)
  editor
}

fn copies(editor: Editor) -> List<Text> { editor.document.split('|').map(each => copy each)[1..] }

test "a blank may have a copy in each style" {
  expect copies(in_each_style("parseHTTPReply v2")) == [
    "PARSEHTTPREPLY V2", "parsehttpreply v2", "ParseHTTPReply v2", "parse_http_reply_v2",
    "parse-http-reply-v2", "PARSE_HTTP_REPLY_V2", "ParseHttpReplyV2", "parseHttpReplyV2",
  ]

  expect copies(in_each_style("élan-Straße")) == [
    "ÉLAN-STRASSE", "élan-straße", "Élan-Straße", "élan_straße", "élan-straße", "ÉLAN_STRASSE",
    "ÉlanStraße", "élanStraße",
  ]
}

test "a styled copy that's empty, though its blank isn't, stays linked" {
  var editor = in_each_style("--")
  expect copies(editor) == ["--", "--", "--", "", "", "", "", ""]
  editor.type_in("a")
  expect copies(editor) == ["--A", "--a", "--a", "a", "a", "A", "A", "a"]
}

test "typing inside a styled copy unlinks it, and leaves its blank alone" {
  var editor = snippet_at_0("[1:ab] <1 upper> $1.")
  editor.click(4)
  editor.type_in("xy")
  expect editor.document == "ab AxyB ab." and editor.marks() == "*1=ab *$1=ab"
  editor.click(2)
  editor.type_in("c")
  expect editor.document == "abc AxyB abc."
}

test "typing at a styled copy's edge leaves it linked, and is outside at the snippet's end" {
  var editor = snippet_at_0("[1:a]<1 upper>-[2:b]<2 upper>")
  editor.type_in("xy")
  expect editor.document == "xyXY-bB"
  editor.click(4)
  editor.type_in("!")
  editor.click(2)
  editor.type_in("z")
  expect editor.document == "xyzXYZ!-bB"
  editor.click(10)
  editor.type_in(".")
  expect editor.document == "xyzXYZ!-bB." and not editor.session.is_active()
}

test "a styled copy in a default is copied in turn, until that default is overwritten" {
  var editor = snippet_at_0("[1:id] [2:get<1 pascal>] <2 constant> $2")
  editor.type_in("full name")
  expect editor.document == "full name getFullName GET_FULL_NAME getFullName"
  editor.tab()
  editor.type_in("load")
  editor.shift_tab()
  editor.type_in("x")
  expect editor.document == "x load LOAD load"
}

test "a suspended template's styled copy follows the nested one" {
  var editor = snippet_at_0("[1:x] = <1 constant>;")
  editor.insert("(1?max,min) [2:size]")
  expect editor.document == "max size = MAX_SIZE;"
  editor.choose(1)
  editor.tab()
  editor.type_in("rowCount")
  expect editor.document == "min rowCount = MIN_ROW_COUNT;"
  expect editor.marks() == "~1=min rowCount ~$1:constant=MIN_ROW_COUNT 1=min *2=rowCount"
}

test "rewording the text before a styled copy leaves it linked" {
  var editor = snippet_at_0("[1:ann], bye <1 capitalized>")
  editor.select(5, 9)
  editor.type_in("ciao ")
  editor.click(3)
  editor.type_in("e")
  expect editor.document == "anne, ciao Anne"
}

test "a removed blank's styled copy keeps its last text" {
  var editor = snippet_at_0("[1:a [2:b]] <2 upper>")
  editor.type_in("z")
  expect editor.document == "z B" and editor.marks() == "*1=z"
}

test "a styled copy with a missing blank or a loop is refused, as a mirror is" {
  expect template_of("[1:a] <3 upper>") fails :mirror_without_blank(3)
  expect template_of("[1:a<1 lower>]") fails :mirror_loop(1)
  expect template_of("[1:<2 upper>] [2:$1]") fails :mirror_loop(2)
}

test "a caret in a styled copy goes to the text around it, and not to its blank" {
  var editor = snippet_at_0("[1:a] [2:bc] <2 upper> [3:<2 upper>]")
  editor.click(each(5, 6, 7))
  expect editor.marks() == "*1=a 2=bc $2:upper=BC 3=BC $2:upper=BC"
  editor.click(each(8, 9, 10))
  expect editor.marks() == "1=a 2=bc $2:upper=BC *3=BC $2:upper=BC"
}

test "removing any of a styled copy unlinks just that one, and starts a rewording" {
  (start, end, document) = each((3, 4, "ab xyB AB"), (3, 5, "ab xy AB"), (2, 4, "abxyB AB"))
  var editor = snippet_at_0("[1:ab] <1 upper> <1 upper>")
  editor.replace(start, end, "")
  editor.type_in("xy")
  expect editor.document == document and editor.marks() == "*1=ab *$1:upper=AB"
}

test "a styled copy in a default is unlinked by an edit there, or in that default's mirror" {
  var editor = snippet_at_0("[1:ab] [2:<1 upper>] $2")
  editor.click(each(4, 7))
  editor.type_in("xy")
  expect editor.document == "ab AxyB AxyB" and editor.marks() == "1=ab *2=AxyB *$2=AxyB"
}

test "a styled copy follows what's typed in a mirror" {
  var editor = snippet_at_0("<1 upper> [1:ab] $1")
  editor.click(7)
  editor.type_in("ßı")
  expect editor.screen() == "ASSIB aßıb aßı|b"
}

test "a template only unlinks a styled copy that it's inside, and is filled in right there" {
  (at, document) = each((3, "abc xyABC."), (4, "abc AxyB."), (5, "abc ABCxy."))
  var editor = snippet_at_0("[1:ab] <1 upper>.")
  editor.click(at)
  editor.insert("[1:z]")
  editor.type_in("xy")
  editor.replace(2, 2, "c")
  expect editor.document == document
}

test "a template with no text adds none inside a styled copy, and so leaves it linked" {
  var editor = snippet_at_0(each("[1:ab] <1 upper>", "[1:ab] [2:<1 upper>]"))
  editor.click(4)
  editor.insert(each("", "[1:]"))
  expect editor.screen() == "ab A|B"
  editor.replace(0, 2, "")
  editor.type_in("é")
  expect editor.document == "é É"
}

test "a styled copy is unlinked once an empty template inside it gets some text" {
  var editor = snippet_at_0("[1:ab] <1 upper> <1 upper>")
  editor.click(4)
  editor.insert("[1:]")
  editor.insert("[1:]<1 pascal>")
  expect editor.marks() == "~1=ab ~$1:upper=AB ~$1:upper=AB ~1= *1= *$1:pascal="
  editor.type_in("xy")
  expect editor.screen() == "ab Axy|XyB AB"
  expect editor.marks() == "~1=ab ~$1:upper=AB ~1=xyXy *1=xy *$1:pascal=Xy"
}

test "what's typed inside a styled copy stays as typed, and its blank as it was" (seed: u64) {
  var rng = random.new(seed)
  for editor in some_editors(25, edit rng) {
    for styled in editor.highlights.filter(each => each.style is not none) {
      range = some_range_in(styled.range, editor.document, 2, edit rng)
      if not range.overlaps(styled.range) { continue }

      var typed = copy editor
      typed.replace(range.start, range.end, "q_Ü")
      var added = Range { start: typed.selection.end - "q_Ü".size, end: typed.selection.end }
      expect typed.text_in(added) == "q_Ü"

      // If an empty template was waiting there, its own copies have gained the text too.
      for nested in typed.highlights.filter(each => each.depth > styled.depth) {
        added.start = min(added.start, nested.range.start)
        added.end = max(added.end, nested.range.end)
      }

      expect typed.document[..added.start].ends_with(
        editor.document[styled.range.start..range.start]
      )
      expect typed.document[added.end..].starts_with(editor.document[range.end..styled.range.end])
      expect typed.source_of(styled) == editor.source_of(styled)
    }
  }
}

fn Editor.source_of(self, styled: Highlight) -> Text? {
  blank = try @highlights.first_where(each => {
    not each.is_mirror and (each.depth, each.number) == (styled.depth, styled.number)
  })

  @text_in(blank.range)
}
