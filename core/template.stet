// Checks the parts of a template, and lays them out in cells.
import ./layout { has_its_blank, is_laid_out, is_lone }
import ./sheet { Loop, Mirror, Sheet, Span }
import ./style { Style }

pub type Part =
  // Literal text.
  | text(Text)
  // A blank's number and its default, which may hold other blanks and mirrors.
  | blank(Int, List<Part>)
  // A blank that offers these options. The first is its default.
  | choice(Int, List<Text>)
  // A copy of the blank with this number, which may come before or after it.
  | mirror(Int)
  // A copy of that blank in a style. Unlike a mirror, it passes no edit on to its blank.
  | styled(Int, Style)
  // Where the caret goes after the last blank. Without one, it goes to the end.
  | exit

// The errors about a mirror are also given for a styled copy.
pub type TemplateError =
  | number_below_one(Int)
  | number_used_twice(Int)
  | choice_without_options(Int)
  | mirror_without_blank(Int)
  | mirror_loop(Int)
  | second_exit

TemplateError is Shown {
  fn text(self) -> Text {
    match self {
      :number_below_one(number) => "blanks are numbered from 1, so there can't be a blank {number}"
      :number_used_twice(number) => "two blanks have the number {number}: make one a mirror"
      :choice_without_options(number) => "choice {number} has no options"
      :mirror_without_blank(number) => "there's a mirror of blank {number}, but no such blank"
      :mirror_loop(number) => "blank {number} depends on mirrors that repeat themselves without end"
      :second_exit => "a template can only have one exit"
    }
  }
}

// A blank's first and last cells are its own, and never those of something nested in it.
pub data Blank { number: Int, cells: Span, options: List<Text> }

// The blanks are in the order that they open, so each comes before those nested in it. The exit is
// a cell that stays empty.
pub type Template {
  internal readonly sheet: Sheet,
  internal readonly blanks: List<Blank>,
  internal readonly exit: Size?,
}
  claim is_laid_out(@blanks, @sheet.mirrors, @sheet.cells.size)
  claim if @exit is some(cell) { cell < @sheet.cells.size }

pub fn Template.new(parts: [Part]) -> Template fails TemplateError {
  claim terminates

  // The template has each blank of the parts, and each of their mirrors is linked, in its style.
  claim if succeeds {
    result.blanks.map(blank => blank.number) == blank_numbers(parts)
  }

  claim if succeeds {
    result.sheet.mirrors.size == mirror_links(parts).size and every link in mirror_links(parts) {
      any mirror in result.sheet.mirrors { (mirror.number, mirror.style) == link }
    }
  }

  draft = Draft.of(parts)
  var mirrors = List<Mirror>()
  for done, DraftMirror { number, cell, style } in draft.mirrors {
    invariant mirrors.size == done and every at, mirror in mirrors {
      draft.mirrors[at]
          == DraftMirror { number: mirror.number, cell: mirror.cell, style: mirror.style }
        and has_its_blank(mirror, draft.blanks)
    }

    index = draft.index_of.get(number) else fail TemplateError.mirror_without_blank(number)
    mirrors.push(Mirror { number, cell, source: draft.blanks[index].cells, style })
  }

  sheet = Sheet(draft.cells, mirrors) catch Loop { number } {
    fail TemplateError.mirror_loop(number)
  }

  Template { sheet, blanks: draft.blanks, exit: draft.exit }
}

// The text that the template inserts, with every blank at its default.
pub fn Template.text(self) -> Text { @sheet.text }

// The numbers of the blanks and choices among some parts, however deep, from left to right.
pub spec fn blank_numbers(parts: [Part]) -> [Int] {
  parts.flat_map(part => match part {
    :blank(number, default) => [number] + blank_numbers(default)
    :choice(number, _) => [number]
    :text(_) | :mirror(_) | :styled(_, _) | :exit => []
  })
}

// The same of the mirrors, each with its style.
pub spec fn mirror_links(parts: [Part]) -> [(Int, Style?)] {
  parts.flat_map(part => match part {
    :blank(_, default) => mirror_links(default)
    :mirror(number) => [(number, none)]
    :styled(number, style) => [(number, some(style))]
    :text(_) | :choice(_, _) | :exit => []
  })
}

// A blank that's still open ends where it starts.
type Draft {
  cells: List<Text> = [""],
  blanks: List<Blank> = [],
  index_of: Map<Int, Size> = Map(),
  mirrors: List<DraftMirror> = [],
  exit: Size? = none,
}
  claim @cells.size > 0 and if @exit is some(cell) { cell < @cells.size }
  claim every blank in @blanks {
    blank.number > 0 and 0 < blank.cells.first <= blank.cells.end < @cells.size
  }

  claim every j, later in @blanks {
    every i in 0..j {
      earlier = @blanks[i]
      earlier.cells.first < later.cells.first
        and (earlier.cells.end < later.cells.first
          or is_closed(later) and later.cells.end < earlier.cells.end)
    }
  }

  claim every index, blank in @blanks { @index_of.get(blank.number) == index }
  claim every number, index in @index_of {
    index < @blanks.size and @blanks[index].number == number
  }
  claim every j, later in @mirrors {
    is_lone(later.cell, @blanks, @cells.size)
      and every i in 0..j { @mirrors[i].cell + 1 < later.cell }
  }

// A mirror whose blank hasn't been looked up, since that may come later.
data DraftMirror { number: Int, cell: Size, style: Style? }

spec fn is_closed(blank: Blank) -> Bool { blank.cells.first < blank.cells.end }

// A blank whose default is being laid out, and the parts that come after it.
data OpenBlank { index: Size, after: [Part] }

// This keeps its own stack, since a recursion would overflow on defaults that are nested deeply.
fn Draft.of(parts: [Part]) -> Draft fails TemplateError {
  claim if succeeds { result.has_open([]) and result.leaves([], [], parts) }
  claim terminates

  var draft = Draft {}, rest = parts, open = List<OpenBlank>()
  loop {
    invariant draft.has_open(open) and draft.leaves(rest, open, parts)
    decreases 2 * part_count(rest) + open.sum(each => 1 + 2 * part_count(each.after))

    part = rest.first() else {
      finished = open.pop() else return draft
      draft.close_blank(finished.index)
      rest = finished.after
      continue
    }

    proof first_part(rest)
    rest = rest[1..]
    match part {
      :text(text) => draft.add_text(text)
      :blank(number, default) => {
        open.push(OpenBlank { index: draft.open_blank(number, []), after: rest })
        rest = default
      }
      :choice(number, options) => {
        first = options.first() else fail TemplateError.choice_without_options(number)
        index = draft.open_blank(number, options)
        draft.add_text(first)
        draft.close_blank(index)
      }
      :mirror(number) => draft.add_mirror(number, none)
      :styled(number, style) => draft.add_mirror(number, style)
      :exit => {
        if draft.exit is not none { fail TemplateError.second_exit }
        draft.exit = draft.add_lone_cell()
      }
    }
  }
}

fn Draft.add_text(edit self, text: Str) { @cells[@cells.size - 1].add(text) }

// Returns the blank's index.
fn Draft.open_blank(edit self, number: Int, options: [Text]) -> Size fails TemplateError {
  if number < 1 { fail TemplateError.number_below_one(number) }
  if @index_of.has(number) { fail TemplateError.number_used_twice(number) }

  index = @blanks.size
  first = @start_cell()
  @index_of[number] = index
  @blanks.push(Blank { number, cells: Span { first, end: first }, options: copy options })
  index
}

fn Draft.close_blank(edit self, index: Size) {
  proved require index < @blanks.size and not is_closed(@blanks[index])
  proved require every later in index + 1..@blanks.size { is_closed(@blanks[later]) }

  @blanks[index].cells.end = @start_cell()
}

fn Draft.add_mirror(edit self, number: Int, style: Style?) {
  cell = @add_lone_cell()
  @mirrors.push(DraftMirror { number, cell, style })
}

// Adds a cell that the text after it won't join.
fn Draft.add_lone_cell(edit self) -> Size {
  cell = @start_cell()
  _ = @start_cell()
  cell
}

fn Draft.start_cell(edit self) -> Size {
  @cells.push("")
  @cells.size - 1
}

// Whether these are just the blanks that aren't closed, from the outermost inward.
spec fn Draft.has_open(self, open: [OpenBlank]) -> Bool {
  (every j, each in open {
    each.index < @blanks.size
      and not is_closed(@blanks[each.index])
      and every i in 0..j { open[i].index < each.index }
  })
    and every index, blank in @blanks {
      is_closed(blank) or any each in open { each.index == index }
    }
}

// Whether the draft has all the blanks and mirrors of some parts, but for those that are still to
// come.
spec fn Draft.leaves(self, rest: [Part], open: [OpenBlank], parts: [Part]) -> Bool {
  @blanks.map(blank => blank.number) + blank_numbers(rest) + later_blanks(open)
      == blank_numbers(parts)
    and @mirrors.map(mirror => (mirror.number, mirror.style))
        + mirror_links(rest)
        + later_mirrors(open)
      == mirror_links(parts)
}

spec fn later_blanks(open: [OpenBlank]) -> [Int] {
  innermost = open.last() else return []
  blank_numbers(innermost.after) + later_blanks(open[..open.size - 1])
}

spec fn later_mirrors(open: [OpenBlank]) -> [(Int, Style?)] {
  innermost = open.last() else return []
  mirror_links(innermost.after) + later_mirrors(open[..open.size - 1])
}

spec fn part_count(parts: [Part]) -> Int {
  claim result >= 0

  parts.sum(part => if part is :blank(_, default) { 1 + part_count(default) } else { 1 })
}

proof fn first_part(parts: [Part]) {
  require parts.size > 0
  claim blank_numbers(parts) == blank_numbers(parts[..1]) + blank_numbers(parts[1..])
  claim mirror_links(parts) == mirror_links(parts[..1]) + mirror_links(parts[1..])
  claim part_count(parts) == part_count(parts[..1]) + part_count(parts[1..])
}
