// Ranges and edits in the caller's document.

// The UTF-8 bytes from start up to but not including end. An empty range is a caret.
pub data Range { start: Int, end: Int }

pub fn Range.at(offset: Int) -> Range { Range { start: offset, end: offset } }

pub fn Range.is_empty(self) -> Bool { @start == @end }

pub fn Range.shifted(self, distance: Int) -> Range {
  Range { start: @start + distance, end: @end + distance }
}

// Whether the other range is within this one, edges included.
pub fn Range.holds(self, other: Range) -> Bool { @start <= other.start and other.end <= @end }

// Whether the two do more than touch. An empty range overlaps one that it's strictly inside.
pub fn Range.overlaps(self, other: Range) -> Bool { @start < other.end and other.start < @end }

// Replaces a range with some text. To insert, use an empty range, and to delete, an empty text.
pub data Edit { range: Range, text: Text }

// Makes the edit. The range has to be in the document, and mustn't split a character.
pub fn Edit.apply(self, edit document: Text) {
  document.replace_range(@range.start, @range.end, @text)
}
