// Turns an edit of the document into new cells, and new cells into edits of the document.
import ./cells { edge_is_between_characters, run_in_whole, runs_join, size_before, text_of }
import ./edits { Edit, Range, replaced, replaces_nothing_with_nothing, turns }
import ./ruler { Start, largest_size }

// Cuts a range out of the cells, which begin at start, and puts the text in the target cell. That
// cell has to touch the range.
pub fn spliced(cells: [Text], start: Start, range: Range, target: Size, text: Str) -> List<Text> {
  spec whole = cells.join("")
  spec cut_start = range.start - start
  spec cut_end = range.end - start

  proved require whole.size <= largest_size
  proved require range.fits(start, whole) and touches(cells, target, cut_start, cut_end)
  claim result.size == cells.size and result.join("") == replaced(whole, start, range, text.bytes)

  // Each cell loses its share of the range, and only the target gains anything.
  claim every at, cell in result {
    cell.bytes
      == with_cut(cells, at, cut_start, cut_end, if at == target { text.bytes } else { [] })
  }

  claim if replaces_nothing_with_nothing(range, text.bytes) { result == cells }

  var changed = List<Text>(), offset = start
  for at, cell in cells {
    invariant changed.size == at and offset == start + size_before(cells, at)

    invariant changed.join("")
      == if at <= target {
        whole[..min(offset - start, cut_start)]
      } else {
        whole[..cut_start] + text.bytes + whole[cut_end..max(offset - start, cut_end)]
      }

    proof run_in_whole(cells, at, at + 1)
    proof if at < target < cells.size { run_in_whole(cells, at + 1, target) }
    proof if target < at { run_in_whole(cells, target + 1, at) }
    from = (range.start - offset).clamp(0, cell.size)
    to = (range.end - offset).clamp(0, cell.size)
    var kept = copy cell
    kept.replace_range(from, to, if at == target { text } else { "" })
    changed.push(kept)
    offset += cell.size
  }

  changed
}

// Returns an edit for each cell that differs, to be made in order.
pub fn edits_between(shown: [Text], wanted: [Text], start: Start) -> List<Edit> {
  require shown.size == wanted.size
  proved require wanted.join("").size <= largest_size
  claim turns(result, start, shown.join(""), wanted.join(""))
  claim if shown == wanted { result.is_empty() }

  var edits = List<Edit>(), offset = start
  for at, text in wanted {
    invariant offset == start + size_before(wanted, at)
    invariant turns(
      edits,
      start,
      shown.join(""),
      text_of(wanted, 0, at) + text_of(shown, at, shown.size),
    )

    proof {
      run_in_whole(wanted, at, at + 1)
      runs_join(shown, at, at + 1, shown.size)
      edge_is_between_characters(shown[at..], 0)
      edge_is_between_characters(shown[at + 1..], 0)
    }

    if shown[at] != text {
      edits.push(Edit { range: Range { start: offset, end: offset + shown[at].size }, text })
    }

    offset += text.size
  }

  edits
}

// Whether a cell touches the bytes between two indexes of the whole text, if only at an edge.
pub spec fn touches(cells: [Text], at: Int, from: Int, to: Int) -> Bool {
  0 <= at < cells.size and size_before(cells, at) <= to and from <= size_before(cells, at + 1)
}

// A cell, with some text in place of what it has between two indexes of the whole text.
pub spec fn with_cut(cells: [Text], at: Int, from: Int, to: Int, text: [u8]) -> [u8] {
  if not (0 <= at < cells.size) { return [] }
  cell = cells[at].bytes
  offset = size_before(cells, at)
  cell[..min(max(from - offset, 0), cell.size)] + text + cell[min(max(to - offset, 0), cell.size)..]
}
