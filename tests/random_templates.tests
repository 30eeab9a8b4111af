// Random sessions skip the parts that are refused, so they'd never notice a good template that was.
import random { Rng }
import snippet { Part, Style, Template }

const highest_number = 5

test "parts are refused just if they make no sense, and otherwise give their text" (seed: u64) {
  var rng = random.new(seed)
  for _ in 0..50 {
    parts = some_parts(5, edit rng)
    text = some(Template(parts).text()) catch _ { none }
    expect text == plain_text(parts)
  }
}

fn plain_text(parts: [Part]) -> Text? {
  all = flattened(parts)
  numbers = all.filter_map(number_of)
  if numbers.any(number => number < 1 or numbers.count(each => each == number) > 1) { return none }
  if all.count(part => part is :exit) > 1 { return none }
  expanded(parts, all, numbers.size)
}

// A chain of more mirrors than there are blanks has to be a loop.
fn expanded(parts: [Part], all: [Part], mirrors_left: Int) -> Text? {
  var whole = ""
  for part in parts {
    match part {
      :text(text) => whole.add(text)
      :blank(_, default) => whole.add(try expanded(default, all, mirrors_left))
      :choice(_, options) => whole.add(try options.first())
      :mirror(number) | :styled(number, _) => {
        if mirrors_left == 0 { return none }
        source = try all.first_where(each => number_of(each) == number)
        text = try expanded([source], all, mirrors_left - 1)
        whole.add(if part is :styled(_, style) { style.apply(text) } else { text })
      }
      :exit => {}
    }
  }

  whole
}

fn flattened(parts: [Part]) -> List<Part> {
  parts.flat_map(part => if part is :blank(_, default) {
    [part] + flattened(default)
  } else {
    [part]
  })
}

fn number_of(part: Part) -> Int? {
  if part is :blank(number, _) | :choice(number, _) { number } else { none }
}

fn some_parts(most: Int, edit rng: Rng) -> List<Part> {
  var parts = List<Part>()
  for _ in 0..rng.below(most + 1) {
    number = if rng.below(30) == 0 { 0 } else { 1 + rng.below(highest_number) }
    parts.push(match rng.below(14) {
      0..=4 => :blank(number, some_parts(most / 2, edit rng))
      5 => :choice(number, List.filled_by(rng.below(4), at => "option {at}"))
      6..=8 => :mirror(number)
      9 => :exit
      10..=11 => :styled(number, Style.all[rng.below(Style.all.size)])
      else => :text("é{number}")
    })
  }

  parts
}
