// The styles in which a copy can show its blank.
import unicode

pub type Style = upper | lower | capitalized | snake | kebab | constant | pascal | camel

// Case conversion is Unicode's full one, so the result may be longer or shorter than the text.
pub fn Style.apply(self, text: Str) -> Text {
  match self {
    :upper => unicode.upper(text)
    :lower => unicode.lower(text)
    :capitalized => capitalized(text)
    :snake => words_of(text).map(word => unicode.lower(word)).join("_")
    :kebab => words_of(text).map(word => unicode.lower(word)).join("-")
    :constant => words_of(text).map(word => unicode.upper(word)).join("_")
    :pascal => run_together(words_of(text))
    :camel => {
      words = words_of(text)
      first = words.first() else return ""
      unicode.lower(first) + run_together(words[1..])
    }
  }
}

// A text in a style, or as it is if there's none.
pub spec fn in_style(text: [u8], style: Style?) -> [u8] {
  if style is some(its) { its.applied_to(text) } else { text }
}

// What apply returns. Any text that a program holds is UTF-8 and within this size.
spec fn Style.applied_to(self, bytes: [u8]) -> [u8] {
  opaque

  if bytes.size <= 1 << 48 and bytes.utf8() is some(text) {
    if @apply(text) returns styled { return styled.bytes }
  }

  []
}

fn capitalized(text: Str) -> Text {
  var rest = text
  first = rest.next_char() else return ""
  unicode.upper("{first}") + rest
}

fn run_together(words: [Text]) -> Text {
  words.map(word => capitalized(unicode.lower(word))).join("")
}

fn words_of(text: Str) -> List<Text> {
  chars = text.char_list()
  var words = List<Text>()
  for at, char in chars {
    if is_separator(char) { continue }
    if not begins_word(chars, at) and edit words.last() is some(word) {
      word.push_char(char)
    } else {
      words.push("{char}")
    }
  }

  words
}

fn is_separator(char: Char) -> Bool {
  Int(char) < 128 and char is not ('a'..='z' | 'A'..='Z' | '0'..='9')
}

// In "parseHTTPReply", words begin at the "p", the "H" and the "R".
fn begins_word(chars: [Char], at: Size) -> Bool {
  require at < chars.size

  before = chars.get(at - 1) else return true
  if is_separator(before) { return true }
  if not unicode.is_upper(chars[at]) { return false }
  if unicode.is_lower(before) or unicode.is_digit(before) { return true }
  unicode.is_upper(before) and chars.get(at + 1) is some(after) and unicode.is_lower(after)
}
