// Turns an edit of the document into new cells, and new cells into edits of the document.
import ./edits { Edit, Range }

// Cuts a range out of the cells, which begin at start, and puts the text in the target cell. That
// cell has to touch the range.
pub fn spliced(cells: [Text], start: Int, range: Range, target: Size, text: Str) -> List<Text> {
  var changed = List<Text>(), offset = start
  for at, cell in cells {
    from = (range.start - offset).clamp(0, cell.size)
    to = (range.end - offset).clamp(0, cell.size)
    var kept = copy cell
    kept.replace_range(from, to, if at == target { text } else { "" })
    changed.push(kept)
    offset += cell.size
  }

  changed
}

// Returns an edit for each cell that differs, to be made in order.
pub fn edits_between(shown: [Text], wanted: [Text], start: Int) -> List<Edit> {
  require shown.size == wanted.size
  claim turns(result, start, shown.join(""), wanted.join(""))
  claim if shown == wanted { result.is_empty() }

  var edits = List<Edit>(), offset = start
  for at, text in wanted {
    invariant offset == start + wanted[..at].join("").size
    invariant turns(edits, start, shown.join(""), wanted[..at].join("") + shown[at..].join(""))

    proof join_from(shown, at)
    if shown[at] != text {
      edits.push(Edit { range: Range { start: offset, end: offset + shown[at].size }, text })
    }

    offset += text.size
  }

  edits
}

// In any document that has the first text at this offset, the edits put the second in its place,
// and change nothing around it.
pub spec fn turns(edits: [Edit], start: Int, from: [u8], to: [u8]) -> Bool {
  every before: List<u8> {
    every after: List<u8> {
      if before.size == start { applied(edits, before + from + after) == before + to + after }
    }
  }
}

pub spec fn applied(edits: [Edit], document: [u8]) -> [u8] {
  last = edits.last() else return document
  so_far = applied(edits[..edits.size - 1], document)
  if not (0 <= last.range.start <= last.range.end <= so_far.size) { return [] }
  so_far[..last.range.start] + last.text.bytes + so_far[last.range.end..]
}

proof fn join_from(cells: [Text], at: Int) {
  require 0 <= at < cells.size
  claim cells[at..].join("") == cells[at].bytes + cells[at + 1..].join("")
  decreases cells.size

  if at < cells.size - 1 { join_from(cells[..cells.size - 1], at) }
}
