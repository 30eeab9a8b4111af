// Follows a selection through some edits, as an editor's own markers do.
import ./edits { Edit, Range }
import ./ruler { Offset }

// A follow-up replaces a copy's text whole, so it doesn't say what becomes of a caret in there.
// That may keep its distance from either end, and one at an empty copy may end up on either side.
type Anchor = start | end

// Where a selection may stand after an edit and its follow-ups.
pub fn selections_after(selection: Range, change: Edit, follow_ups: [Edit]) -> List<Range> {
  Anchor.all.filter_map(anchor => {
    var followed = try range_after(selection, change, anchor)
    for each in follow_ups { followed = try range_after(followed, each, anchor) }
    some(followed)
  })
}

fn range_after(range: Range, change: Edit, anchor: Anchor) -> Range? {
  start = try offset_after(range.start, change, anchor)
  end = try offset_after(range.end, change, anchor)
  Range { start, end }
}

// Returns none for offsets that are too large for any document.
fn offset_after(offset: Int, change: Edit, anchor: Anchor) -> Int? {
  at = try Offset.of(offset)
  start = try Offset.of(change.range.start)
  end = try Offset.of(change.range.end)
  if at < start or at == start and (start < end or anchor == :start) { return at }

  new_end = start + change.text.size
  from_end = new_end + at - end
  if at >= end { return from_end }
  match anchor {
    :start => min(at, new_end)
    :end => max(from_end, start)
  }
}
