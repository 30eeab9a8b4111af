test "a template's text has its defaults, its first options and its mirrors" {
  template = Template([
    :mirror(2),
    :text(" "),
    :blank(1, [:text("Dear "), :blank(2, [:text("Ann")])]),
    :exit,
    :choice(3, [",", ":"]),
    :mirror(1),
  ])

  expect template.text() == "Ann Dear Ann,Dear Ann"
}

test "a template may be empty" { expect Template([]).text() == "" }

test "a default may mirror a blank inside it" {
  expect Template([:blank(1, [:mirror(2), :blank(2, [:text("a")])])]).text() == "aa"
}

test "a faulty template is refused, with the reason" {
  expect Template([:blank(0, [])]) fails :number_below_one(0)
  expect Template([:blank(1, [:choice(1, ["a"])])]) fails :number_used_twice(1)
  expect Template([:choice(1, [])]) fails :choice_without_options(1)
  expect Template([:blank(1, []), :mirror(2)]) fails :mirror_without_blank(2)
  expect Template([:exit, :blank(1, [:exit])]) fails :second_exit
}

test "a blank can't hold a copy of itself, however indirectly" {
  expect Template([:blank(1, [:mirror(1)])]) fails :mirror_loop(1)
  expect Template([:blank(1, [:blank(2, [:mirror(1)])])]) fails :mirror_loop(1)
  expect Template([:blank(1, [:mirror(2)]), :blank(2, [:mirror(1)])]) fails :mirror_loop(2)
}

test "any parts make a template or are refused" (parts: List<Part>) {
  template = Template(parts) catch _ { return }
  expect template.blanks.all(blank => blank.cells.first < blank.cells.end)
}
