import snippet { Range, Refusal, TemplateError }

fn refusal_text(refusal: Refusal) -> Text { "{refusal}" }

fn error_text(error: TemplateError) -> Text { "{error}" }

test refusal_text {
  :impossible_range(Range { start: 3, end: 1 }) => "no document has a range from 3 to 1"
  :splits_character(2)                          => "offset 2 is inside a character: count UTF-8 bytes"
  :no_such_option(4)                            => "there's no option at index 4 to choose"
}

test error_text {
  :number_below_one(0)       => "blanks are numbered from 1, so there can't be a blank 0"
  :number_used_twice(2)      => "two blanks have the number 2: make one a mirror"
  :choice_without_options(3) => "choice 3 has no options"
  :mirror_without_blank(4)   => "there's a mirror of blank 4, but no such blank"
  :mirror_loop(5)            => "blank 5 depends on mirrors that repeat themselves without end"
  :second_exit               => "a template can only have one exit"
}
