// Turns an edit of the document into new cells, and new cells into edits of the document.
import ./edits { Edit, Range }

// Cuts a range out of the cells, which begin at start, and puts the text in the target cell. That
// cell has to touch the range.
pub fn spliced(cells: [Text], start: Int, range: Range, target: Size, text: Str) -> List<Text> {
  var changed = List<Text>(), offset = start
  for at, cell in cells {
    from = (range.start - offset).clamp(0, cell.size)
    to = (range.end - offset).clamp(0, cell.size)
    var kept = copy cell
    kept.replace_range(from, to, if at == target { text } else { "" })
    changed.push(kept)
    offset += cell.size
  }

  changed
}

// Returns an edit for each cell that differs, to be made in order.
pub fn edits_between(shown: [Text], wanted: [Text], start: Int) -> List<Edit> {
  require shown.size == wanted.size

  var edits = List<Edit>(), offset = start
  for at, text in wanted {
    if shown[at] != text {
      edits.push(Edit { range: Range { start: offset, end: offset + shown[at].size }, text })
    }

    offset += text.size
  }

  edits
}
