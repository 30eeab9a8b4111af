// Terms and lemmas for claims about a text that's cut into cells.
import ./edits { splits }

// How many bytes come before the cell at this index.
pub spec fn size_before(cells: [Text], at: Int) -> Int { text_of(cells, 0, at).size }

// The text of the cells from first up to but not including end.
pub spec fn text_of(cells: [Text], first: Int, end: Int) -> [u8] {
  if 0 <= first <= end <= cells.size { cells[first..end].join("") } else { [] }
}

// A run of cells is found in the whole text where their sizes say that it is.
pub proof fn run_in_whole(cells: [Text], first: Int, end: Int) {
  require 0 <= first <= end <= cells.size
  claim size_before(cells, end) == size_before(cells, first) + text_of(cells, first, end).size
  claim size_before(cells, end) <= cells.join("").size
  claim cells.join("")[size_before(cells, first)..size_before(cells, end)]
    == text_of(cells, first, end)

  runs_join(cells, 0, first, end)
  runs_join(cells, 0, end, cells.size)
}

pub proof fn runs_join(cells: [Text], first: Int, middle: Int, end: Int) {
  require 0 <= first <= middle <= end <= cells.size
  claim text_of(cells, first, end) == text_of(cells, first, middle) + text_of(cells, middle, end)
  decreases end

  if middle < end { runs_join(cells, first, middle, end - 1) }
}

// No character is shared between two cells.
pub proof fn edge_is_between_characters(cells: [Text], at: Int) {
  require 0 <= at <= cells.size
  claim not splits(cells.join(""), size_before(cells, at))
  decreases cells.size - at

  if at < cells.size {
    run_in_whole(cells, at, at + 1)
    edge_is_between_characters(cells, at + 1)
  }
}

pub proof fn run_of_empty_cells(cells: [Text], first: Int, end: Int) {
  require 0 <= first <= end <= cells.size and every at in first..end { cells[at].is_empty() }
  claim text_of(cells, first, end).is_empty()
  decreases end

  if first < end { run_of_empty_cells(cells, first, end - 1) }
}

pub proof fn equal_runs(cells: [Text], others: [Text], first: Int, end: Int) {
  require 0 <= first <= end <= cells.size and cells.size == others.size
  require every at in first..end { cells[at] == others[at] }
  claim text_of(cells, first, end) == text_of(others, first, end)
}

pub proof fn runs_around(cells: [Text], first: Int, at: Int, end: Int) {
  require 0 <= first <= at < end <= cells.size
  claim text_of(cells, first, end)
    == text_of(cells, first, at) + cells[at].bytes + text_of(cells, at + 1, end)

  runs_join(cells, first, at, end)
  runs_join(cells, at, at + 1, end)
}
