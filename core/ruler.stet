// Finds cells in the document.
import ./edits { Range }
import ./sheet { Mirror, Span }

// Holds the offset where each cell starts, and then the one where the last cell ends. It's out of
// date as soon as any cell changes.
pub type Ruler { pub readonly edges: List<Int> }
  claim @edges.is_sorted()

pub fn Ruler.new(cells: [Text], start: Int) -> Ruler {
  claim result.edges.size == cells.size + 1
  claim every at, edge in result.edges { edge == start + cells[..at].join("").size }

  var edges: List<Int> = [start]
  for at, cell in cells { edges.push(edges[at] + cell.size) }

  Ruler { edges }
}

pub fn Ruler.cell_count(self) -> Size { @edges.size - 1 }

pub fn Ruler.whole(self) -> Range { Range { start: @edges[0], end: @edges[@edges.size - 1] } }

pub fn Ruler.span(self, span: Span) -> Range {
  Range { start: @edges[span.first], end: @edges[span.end] }
}

pub fn Ruler.cell(self, cell: Int) -> Range { Range { start: @edges[cell], end: @edges[cell + 1] } }

// This is negative if the source comes first.
pub fn Ruler.distance_to_source(self, mirror: Mirror) -> Int {
  @edges[mirror.source.first] - @edges[mirror.cell]
}
