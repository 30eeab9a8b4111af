// How blanks and mirrors lie among a sheet's cells. A template starts out like this, and no edit
// changes it.
import ./sheet { Mirror }
import ./template { Blank }

pub spec fn is_laid_out(blanks: [Blank], mirrors: [Mirror], cell_count: Int) -> Bool {
  cell_count > 0
    and are_nested(blanks, cell_count)
    and stand_alone(mirrors, blanks, cell_count)
    and every mirror in mirrors { has_its_blank(mirror, blanks) }
}

// The blanks have their own numbers, and are in the order that they open. Of any two, one is inside
// the other or there's a cell between them.
pub spec fn are_nested(blanks: [Blank], cell_count: Int) -> Bool {
  (every blank in blanks {
    blank.number > 0 and 0 < blank.cells.first < blank.cells.end < cell_count
  })
    and every j, later in blanks {
      every i in 0..j {
        earlier = blanks[i]
        earlier.number != later.number
          and (earlier.cells.surrounds(later.cells) or earlier.cells.end < later.cells.first)
      }
    }
}

// Each mirror has a plain cell on both sides, to take what's typed next to it.
pub spec fn stand_alone(mirrors: [Mirror], blanks: [Blank], cell_count: Int) -> Bool {
  every mirror in mirrors {
    is_lone(mirror.cell, blanks, cell_count)
      and every other in mirrors { other.cell != mirror.cell + 1 }
  }
}

// No blank starts or ends at either edge of this cell, and nor does the sheet.
pub spec fn is_lone(cell: Int, blanks: [Blank], cell_count: Int) -> Bool {
  0 < cell < cell_count - 1 and every blank in blanks {
    not (cell <= blank.cells.first <= cell + 1) and not (cell <= blank.cells.end <= cell + 1)
  }
}

// What a mirror repeats is the blank with its number.
pub spec fn has_its_blank(mirror: Mirror, blanks: [Blank]) -> Bool {
  any blank in blanks {
    blank.number == mirror.number and blank.cells == mirror.source
  }
}
