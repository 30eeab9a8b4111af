// Ranges and edits in the caller's document.

// The UTF-8 bytes from start up to but not including end. An empty range is a caret.
pub data Range { start: Int, end: Int }

pub fn Range.at(offset: Int) -> Range { Range { start: offset, end: offset } }

pub fn Range.is_empty(self) -> Bool { @start == @end }

pub fn Range.shifted(self, distance: Int) -> Range {
  require Int.min_value() <= min(@start, @end) + distance
  require max(@start, @end) + distance <= Int.max_value()

  Range { start: @start + distance, end: @end + distance }
}

// Whether the other range is within this one, edges included.
pub fn Range.holds(self, other: Range) -> Bool { @start <= other.start and other.end <= @end }

// Whether the two do more than touch. An empty range overlaps one that it's strictly inside.
pub fn Range.overlaps(self, other: Range) -> Bool { @start < other.end and other.start < @end }

// Replaces a range with some text. To insert, use an empty range, and to delete, an empty text.
pub data Edit { range: Range, text: Text }

// Makes the edit. The range has to be in the document, and mustn't split a character.
pub fn Edit.apply(self, edit document: Text) {
  require @range.start <= @range.end
  require document.is_boundary(@range.start) and document.is_boundary(@range.end)
  claim turns([self], 0, (old document).bytes, document.bytes)

  document.replace_range(@range.start, @range.end, @text)
}

// Whether an edit replaces nothing with nothing. This isn't a method, since callers would get it.
pub fn is_empty_edit(range: Range, text: Str) -> Bool {
  claim result == replaces_nothing_with_nothing(range, text.bytes)

  range.is_empty() and text.is_empty()
}

// The claims' own term for that, so that a slip in the code can't change them too.
pub spec fn replaces_nothing_with_nothing(range: Range, text: [u8]) -> Bool {
  range.start == range.end and text.size == 0
}

// In the terms below, a text is a part of the document, and start is the offset where it begins.

// Whether the edits can be made one after another, each within the text and between its characters,
// and then leave the second text in place of the first.
pub spec fn turns(edits: [Edit], start: Int, from: [u8], to: [u8]) -> Bool {
  applied(edits, start, from) is some(text) and text == to
}

pub spec fn applied(edits: [Edit], start: Int, text: [u8]) -> [u8]? {
  last = edits.last() else return text
  so_far = try applied(edits[..edits.size - 1], start, text)
  if not last.range.fits(start, so_far) { return none }
  replaced(so_far, start, last.range, last.text.bytes)
}

// Whether this range runs forward, lies within a text, and splits none of its characters.
pub spec fn Range.fits(self, start: Int, text: [u8]) -> Bool {
  start <= @start <= @end <= start + text.size
    and not splits(text, @start - start)
    and not splits(text, @end - start)
}

pub spec fn Range.text_in(self, document: [u8]) -> [u8] {
  if 0 <= @start <= @end <= document.size { document[@start..@end] } else { [] }
}

pub spec fn replaced(text: [u8], start: Int, range: Range, by: [u8]) -> [u8] {
  if not (start <= range.start <= range.end <= start + text.size) { return text }
  text[..range.start - start] + by + text[range.end - start..]
}

// Whether an index is inside a character, as it is if it has one of UTF-8's continuation bytes.
pub spec fn splits(text: [u8], at: Int) -> Bool { 0 <= at < text.size and 0x80 <= text[at] < 0xC0 }

pub proof fn turns_twice(first: [Edit], second: [Edit], start: Int, from: [u8], between: [u8]) {
  require turns(first, start, from, between)
  claim applied(first + second, start, from) == applied(second, start, between)
  decreases second.size

  if second.size > 0 {
    turns_twice(first, second[..second.size - 1], start, from, between)
  }
}

// Edits that turn one text into another do so whatever is around it, and change none of that.
pub proof fn turns_within(edits: [Edit], start: Int, from: [u8], before: [u8], after: [u8]) {
  require not splits(after, 0)
  claim if applied(edits, start, from) is some(to) {
    turns(edits, start - before.size, before + from + after, before + to + after)
  }

  decreases edits.size

  if edits.size > 0 {
    turns_within(edits[..edits.size - 1], start, from, before, after)
  }
}
