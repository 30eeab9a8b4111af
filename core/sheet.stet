// A snippet's text, cut into cells at each edge of a blank or a mirror.
//
// The cells never move or merge, however the text changes. So a blank is always the same run of
// cells and a mirror the same single cell, and their order stays plain even when they're empty.
import ./style { Style, in_style }

// The cells from first up to but not including end.
pub data Span { first: Size, end: Size }

pub fn Span.has(self, cell: Int) -> Bool { @first <= cell < @end }

// Whether a span is nested in this one, which it then shares neither end with.
pub fn Span.surrounds(self, other: Span) -> Bool { @first < other.first and other.end < @end }

// A cell that repeats the cells of the blank with this number. In this package's own code, a styled
// copy is a mirror with a style, and any other mirror is an exact one.
pub data Mirror { number: Int, cell: Size, source: Span, style: Style? = none }

pub fn Mirror.is_exact(self) -> Bool { @style is none }

// Mirrors that depend on each other, so that no text can fill them. The number is that of a mirror
// which is in the loop or waits for it.
pub data Loop { number: Int }

// Keeping the whole text saves joining the cells on every call, and shows that their sizes add up
// to something that fits in memory.
pub type Sheet {
  pub readonly cells: List<Text>,
  pub readonly mirrors: List<Mirror>,
  pub readonly text: Text,
}
  claim @text.bytes == @cells.join("")
  claim all_fit(@mirrors, @cells.size) and is_in_refresh_order(@mirrors)
  claim every mirror in @mirrors { matches_source(mirror, @cells) }

// Fills in the mirrors, which may come in any order.
pub fn Sheet.new(take cells: List<Text>, mirrors: [Mirror]) -> Sheet fails Loop {
  proved require all_fit(mirrors, cells.size)
  claim if succeeds {
    covers(result.mirrors, mirrors) and result.cells.size == cells.size
  }

  claim if succeeds {
    every kept in result.mirrors { mirrors.has(kept) }
  }

  claim if succeeds and are_apart(mirrors) { result.mirrors.size == mirrors.size }

  ordered = refresh_order(mirrors, cells.size)
  refresh(edit cells, ordered)
  Sheet { text: cells.join(""), cells, mirrors: ordered }
}

// Takes new contents for every cell, and then brings the mirrors up to date.
pub fn Sheet.write(edit self, take cells: List<Text>) {
  require cells.size == @cells.size
  claim @mirrors == old @mirrors and @cells.size == old @cells.size
  claim every at in 0..@cells.size { @cells[at] == (old cells)[at] or fills(@mirrors, at) }
  claim if old cells == old @cells { @cells == old @cells }

  refresh(edit cells, @mirrors)
  @text = cells.join("")
  @cells = cells
}

// Turns the mirrors that are marked, by their cells, into ordinary text.
pub fn Sheet.unlink(edit self, is_marked: [Bool]) {
  require is_marked.size == @cells.size
  claim @cells == old @cells
  claim @mirrors == (old @mirrors).filter(mirror => not is_marked[mirror.cell])

  @mirrors.retain(mirror => not is_marked[mirror.cell])
}

fn refresh(edit cells: List<Text>, mirrors: [Mirror]) {
  proved require all_fit(mirrors, cells.size) and is_in_refresh_order(mirrors)
  claim cells.size == (old cells).size
  claim every mirror in mirrors { matches_source(mirror, cells) }
  claim every at in 0..cells.size { cells[at] == (old cells)[at] or fills(mirrors, at) }
  claim if every mirror in mirrors { matches_source(mirror, old cells) } { cells == old cells }

  for done, mirror in mirrors {
    // Thanks to their order, a mirror that has been refreshed stays right.
    invariant every i in 0..done { matches_source(mirrors[i], cells) }

    text = cells[mirror.source.first..mirror.source.end].join("")
    cells[mirror.cell] = if mirror.style is some(style) { style.apply(text) } else { text }
  }
}

// Puts each mirror after those inside its source, so that one pass can refresh them all.
fn refresh_order(mirrors: [Mirror], cell_count: Size) -> List<Mirror> fails Loop {
  proved require all_fit(mirrors, cell_count)
  claim if succeeds { all_fit(result, cell_count) and is_in_refresh_order(result) }
  claim if succeeds {
    covers(result, mirrors) and every kept in result { mirrors.has(kept) }
  }

  claim if succeeds and are_apart(mirrors) { result.size == mirrors.size }
  claim terminates

  var is_waiting = List.filled(cell_count, false), ordered = List<Mirror>()
  for done, mirror in mirrors {
    invariant every cell, waits in is_waiting { waits == fills(mirrors[..done], cell) }

    is_waiting[mirror.cell] = true
  }

  while mirrors.first_where(mirror => is_waiting[mirror.cell]) is some(first_waiting) {
    decreases is_waiting.count(waits => waits)
    invariant every each in mirrors { is_waiting[each.cell] or fills(ordered, each.cell) }
    invariant every cell, waits in is_waiting {
      if waits { fills(mirrors, cell) }
    }

    invariant if are_apart(mirrors) {
      ordered.size + is_waiting.count(waits => waits) == mirrors.size
    }

    placed = ordered.size
    spec waiting = is_waiting.count(waits => waits)
    for mirror in mirrors {
      invariant is_waiting.count(waits => waits) == waiting - (ordered.size - placed)
      invariant is_in_refresh_order(ordered) and waits_for_nothing(ordered, is_waiting)

      if not is_waiting[mirror.cell] { continue }
      if is_waiting[mirror.source.first..mirror.source.end].has(true) { continue }
      is_waiting[mirror.cell] = false
      ordered.push(mirror)
    }

    if ordered.size == placed { fail Loop { number: first_waiting.number } }
  }

  ordered
}

// If one cell is edited, the mirrors that are refreshed before any that repeats it stay as they
// were.
pub proof fn is_unaffected(sheet: Sheet, before: [Text], edited: Int, count: Int) {
  require before.size == sheet.cells.size and 0 <= count <= sheet.mirrors.size
  require every mirror in sheet.mirrors { matches_source(mirror, before) }
  require every at, cell in sheet.cells {
    at == edited or fills(sheet.mirrors, at) or cell == before[at]
  }

  require every i in 0..count {
    not (sheet.mirrors[i].source.first <= edited < sheet.mirrors[i].source.end)
  }

  claim every i in 0..count {
    sheet.cells[sheet.mirrors[i].cell] == before[sheet.mirrors[i].cell]
  }

  decreases count

  if count > 0 { is_unaffected(sheet, before, edited, count - 1) }
}

// If one mirror is unlinked and edited, those that were refreshed before it stay as they were.
proof fn earlier_mirrors_stay(sheet: Sheet, before: Sheet, edited: Int, count: Int) {
  require 0 <= count <= edited < before.mirrors.size
  require only_differs_at(sheet, before, before.mirrors[edited].cell)
  claim every i in 0..count {
    sheet.cells[before.mirrors[i].cell] == before.cells[before.mirrors[i].cell]
  }

  decreases count

  if count > 0 {
    earlier_mirrors_stay(sheet, before, edited, count - 1)
    source = before.mirrors[count - 1].source
    prove every at in source.first..source.end { sheet.cells[at] == before.cells[at] }
  }
}

// So its source does too.
pub proof fn source_stays(sheet: Sheet, before: Sheet, edited: Int) {
  require 0 <= edited < before.mirrors.size

  spec mirror = before.mirrors[edited]

  require only_differs_at(sheet, before, mirror.cell)

  claim every at in mirror.source.first..mirror.source.end { sheet.cells[at] == before.cells[at] }

  earlier_mirrors_stay(sheet, before, edited, edited)
}

// Whether a sheet has no new links, and only one cell has changed apart from its linked mirrors.
spec fn only_differs_at(sheet: Sheet, before: Sheet, edited: Int) -> Bool {
  sheet.cells.size == before.cells.size
    and (every mirror in sheet.mirrors { before.mirrors.has(mirror) })
    and every at, cell in sheet.cells {
      at == edited or fills(sheet.mirrors, at) or cell == before.cells[at]
    }
}

pub spec fn matches_source(mirror: Mirror, cells: [Text]) -> Bool {
  fits(mirror, cells.size)
    and cells[mirror.cell].bytes
      == in_style(cells[mirror.source.first..mirror.source.end].join(""), mirror.style)
}

pub spec fn fills(mirrors: [Mirror], cell: Int) -> Bool {
  any mirror in mirrors { mirror.cell == cell }
}

pub spec fn covers(kept: [Mirror], given: [Mirror]) -> Bool {
  every mirror in given { fills(kept, mirror.cell) }
}

pub spec fn are_apart(mirrors: [Mirror]) -> Bool {
  every later in 0..mirrors.size {
    every earlier in 0..later { mirrors[earlier].cell != mirrors[later].cell }
  }
}

pub spec fn fits(mirror: Mirror, cell_count: Int) -> Bool {
  mirror.cell < cell_count and mirror.source.first <= mirror.source.end <= cell_count
}

pub spec fn all_fit(mirrors: [Mirror], cell_count: Int) -> Bool {
  every mirror in mirrors { fits(mirror, cell_count) }
}

// Refreshing a mirror disturbs neither its own source, nor an earlier mirror or that one's source.
spec fn is_in_refresh_order(mirrors: [Mirror]) -> Bool {
  every later in 0..mirrors.size {
    not mirrors[later].source.has(mirrors[later].cell) and every earlier in 0..later {
      mirrors[earlier].cell != mirrors[later].cell
        and not mirrors[earlier].source.has(mirrors[later].cell)
    }
  }
}

spec fn waits_for_nothing(mirrors: [Mirror], is_waiting: [Bool]) -> Bool {
  every mirror in mirrors {
    fits(mirror, is_waiting.size)
      and not is_waiting[mirror.cell]
      and every cell in mirror.source.first..mirror.source.end { not is_waiting[cell] }
  }
}
