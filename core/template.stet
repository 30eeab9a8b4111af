// Checks the parts of a template, and lays them out in cells.
import ./sheet { Loop, Mirror, Sheet, Span }

pub type Part =
  // Literal text.
  | text(Text)
  // A blank's number and its default, which may hold other blanks and mirrors.
  | blank(Int, List<Part>)
  // A blank that offers these options. The first is its default.
  | choice(Int, List<Text>)
  // A copy of the blank with this number, which may come before or after it.
  | mirror(Int)
  // Where the caret goes after the last blank. Without one, it goes to the end.
  | exit

pub type TemplateError =
  | number_below_one(Int)
  | number_used_twice(Int)
  | choice_without_options(Int)
  | mirror_without_blank(Int)
  | mirror_loop(Int)
  | second_exit

TemplateError is Shown {
  fn text(self) -> Text {
    match self {
      :number_below_one(number) => "blanks are numbered from 1, so there can't be a blank {number}"
      :number_used_twice(number) => "two blanks have the number {number}: make one a mirror"
      :choice_without_options(number) => "choice {number} has no options"
      :mirror_without_blank(number) => "there's a mirror of blank {number}, but no such blank"
      :mirror_loop(number) => "blank {number} depends on mirrors that repeat themselves without end"
      :second_exit => "a template can only have one exit"
    }
  }
}

// A blank's first and last cells are its own, and never those of something nested in it.
pub data Blank { number: Int, cells: Span, options: List<Text> }

// The blanks are in the order that they open, so each comes before those nested in it. The exit is
// a cell that stays empty.
pub type Template { internal sheet: Sheet, internal blanks: List<Blank>, internal exit: Size? }

pub fn Template.new(parts: [Part]) -> Template fails TemplateError {
  var draft = Draft {}
  draft.add(parts)

  var mirrors = List<Mirror>()
  for (number, cell) in draft.mirrors {
    index = draft.index_of.get(number) else fail TemplateError.mirror_without_blank(number)
    mirrors.push(Mirror { number, cell, source: draft.blanks[index].cells })
  }

  sheet = Sheet(draft.cells, mirrors) catch Loop { number } {
    fail TemplateError.mirror_loop(number)
  }

  Template { sheet, blanks: draft.blanks, exit: draft.exit }
}

// The text that the template inserts, with every blank at its default.
pub fn Template.text(self) -> Text { @sheet.text() }

type Draft {
  cells: List<Text> = [""],
  blanks: List<Blank> = [],
  index_of: Map<Int, Size> = Map(),
  mirrors: List<(Int, Size)> = [],
  exit: Size? = none,
}

fn Draft.add(edit self, parts: [Part]) fails TemplateError {
  claim terminates

  for part in parts {
    match part {
      :text(text) => @add_text(text)
      :blank(number, default) => {
        index = @open_blank(number, [])

        // allow(deep-input): this only goes as deep as the parts that the caller has built.
        @add(default)
        @close_blank(index)
      }
      :choice(number, options) => {
        first = options.first() else fail TemplateError.choice_without_options(number)
        index = @open_blank(number, options)
        @add_text(first)
        @close_blank(index)
      }
      :mirror(number) => @mirrors.push((number, @add_lone_cell()))
      :exit => {
        if @exit is not none { fail TemplateError.second_exit }
        @exit = @add_lone_cell()
      }
    }
  }
}

fn Draft.add_text(edit self, text: Str) { @cells[@cells.size - 1].add(text) }

// Returns the blank's index.
fn Draft.open_blank(edit self, number: Int, options: [Text]) -> Size fails TemplateError {
  if number < 1 { fail TemplateError.number_below_one(number) }
  if @index_of.has(number) { fail TemplateError.number_used_twice(number) }

  index = @blanks.size
  first = @start_cell()
  @index_of[number] = index
  @blanks.push(Blank { number, cells: Span { first, end: first }, options: copy options })
  index
}

fn Draft.close_blank(edit self, index: Size) { @blanks[index].cells.end = @start_cell() }

// Adds a cell that the text after it won't join.
fn Draft.add_lone_cell(edit self) -> Size {
  cell = @start_cell()
  _ = @start_cell()
  cell
}

fn Draft.start_cell(edit self) -> Size {
  @cells.push("")
  @cells.size - 1
}
