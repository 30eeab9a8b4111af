// Finds cells in the document.
import ./cells { run_in_whole, size_before }
import ./edits { Range }
import ./sheet { Mirror, Sheet, Span }

// A caller's offset is a Size, and so is the size of a text. So even a nested template starts
// within twice the largest Size, and all the arithmetic on offsets fits in an Int.
pub const largest_size = 1 << 56

pub type Start = Int where 0 <= it <= 2 * largest_size
pub type Offset = Int where 0 <= it <= 4 * largest_size

// Holds the offset where each cell starts, and then the one where the last cell ends. It's out of
// date as soon as any cell changes.
pub type Ruler { pub readonly edges: List<Offset> }
  claim @edges.size > 0 and @edges.is_sorted()

pub fn Ruler.new(sheet: Sheet, start: Start) -> Ruler {
  claim result.scale() == scale_of(sheet, start)

  var edges: List<Offset> = [start]
  for at, cell in sheet.cells {
    invariant edges.size == at + 1
    invariant every i, edge in edges { edge == start + size_before(sheet.cells, i) }

    proof run_in_whole(sheet.cells, at, at + 1)
    edges.push(edges[at] + cell.size)
  }

  Ruler { edges }
}

pub fn Ruler.cell_count(self) -> Size { @edges.size - 1 }

pub fn Ruler.whole(self) -> Range { Range { start: @edges[0], end: @edges[@edges.size - 1] } }

pub fn Ruler.span(self, span: Span) -> Range {
  require span.first < @edges.size and span.end < @edges.size

  Range { start: @edges[span.first], end: @edges[span.end] }
}

pub fn Ruler.cell(self, cell: Int) -> Range {
  require 0 <= cell < @edges.size - 1

  Range { start: @edges[cell], end: @edges[cell + 1] }
}

// This is negative if the source comes first.
pub fn Ruler.distance_to_source(self, mirror: Mirror) -> Int {
  require mirror.source.first < @edges.size and mirror.cell < @edges.size

  @edges[mirror.source.first] - @edges[mirror.cell]
}

// A ruler for claims to read, which has an answer for any cell.
pub spec data Scale { edges: List<Offset> }

pub spec fn Ruler.scale(self) -> Scale { Scale { edges: @edges } }

pub spec fn scale_of(sheet: Sheet, start: Start) -> Scale {
  opaque

  claim result.edges.size == sheet.cells.size + 1
  claim every at, edge in result.edges { edge == start + size_before(sheet.cells, at) }
  claim result.edges[0] == start and result.edges[sheet.cells.size] == start + sheet.text.size
  claim result.is_ascending() by {
    prove every end in 0..=sheet.cells.size {
      every first in 0..=end {
        size_before(sheet.cells, first) <= size_before(sheet.cells, end)
      }
    } by {
      run_in_whole(sheet.cells, first, end)
    }
  }

  prove every at in 0..=sheet.cells.size { size_before(sheet.cells, at) <= sheet.text.size } by {
    run_in_whole(sheet.cells, 0, at)
  }

  Scale {
    edges: range_list(0, sheet.cells.size + 1).map(at => start + size_before(sheet.cells, at)),
  }
}

pub spec fn Scale.is_ascending(self) -> Bool {
  every end in 0..@edges.size {
    every first in 0..end { @edges[first] <= @edges[end] }
  }
}

pub spec fn Scale.cell_count(self) -> Int { @edges.size - 1 }

pub spec fn Scale.edge(self, at: Int) -> Offset { @edges.get(at) else 0 }

pub spec fn Scale.whole(self) -> Range { Range { start: @edge(0), end: @edge(@cell_count()) } }

pub spec fn Scale.span(self, span: Span) -> Range {
  Range { start: @edge(span.first), end: @edge(span.end) }
}

pub spec fn Scale.cell(self, cell: Int) -> Range {
  Range { start: @edge(cell), end: @edge(cell + 1) }
}
