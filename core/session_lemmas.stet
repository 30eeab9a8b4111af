// The lemmas that the proofs about a session use, and the terms that only those need.
part of snippet

// What `edited` claims of where an edit goes, in one term for its helpers to pass on.
spec fn Session.keeps_promises_of_edit(self, before: Session, change: Edit) -> Bool {
  range = change.range
  if before.carries_rewording_on_at(range) {
    return @has_only_reworded(before, change.text)
      and @depth() == before.depth()
      and @is_rewording()
  }

  @has_only_replaced(before, range, change.text)
    and @depth() <= before.reach(range)
    and @gives_to_active(before, change)
    and (if before.is_afresh_at(range) { @gives_to_empty(before, change) })
    and @rewords_if_literal(before, range)
    and @types_in_mirror_only_if_there(before, range)
}

// Whether a key or a template has just been written at the place that's found for it.
spec fn Session.is_written_where_meant(self, before: Session, place: Place, change: Edit) -> Bool {
  range = change.range
  depth = @forms.size - 1
  0 <= depth < before.forms.size
    and depth == (if place.reworded is not none { before.depth() } else { before.reach(range) }) - 1
    and place.typed == range
    and (place.reworded is not none) == before.carries_rewording_on_at(range)
    and (if place.reworded is some(cell) { before.typing == :rewording(cell) })
    and before.forms[depth].has(place)
    and are_written(@forms, before.forms[..depth + 1], place, change.text.bytes)
    and (place.reworded is not none
      or before.is_in_mirror_at(range)
      or before.forms[depth].favors_empty(place))
    and if place.reworded is none and before.active_at(range) is some(blank) {
      place == Place { blank, range, typed: range } and depth == before.forms.size - 1
    }
}

// Whether the templates with no blanks have finished after an edit, and typing carries on from it.
spec fn Session.has_settled(self, written: Session, place: Place) -> Bool {
  @forms == without_finished(written.forms)
    and if place.mirror is none {
      written.forms.last() is some(current)
        and @selection == current.after_written()
        and @rewords_if_finished(true)
    } else {
      @typing == :in_mirror
    }
}

// Whether the last form took an edit, and those around it only passed it on.
spec fn are_written(forms: [Form], before: [Form], place: Place, text: [u8]) -> Bool {
  forms.size == before.size and every depth, each in forms {
    if depth < forms.size - 1 {
      each.is_rewritten(before[depth])
    } else {
      each.is_written(before[depth], place, text)
    }
  }
}

// Whether these edits, after the user's own, turn a form's earlier text into its later one.
spec fn follows_up(edits: [Edit], before: Form, after: Form, typed: Range, text: [u8]) -> Bool {
  edited = replaced(before.sheet.text.bytes, before.start, typed, text)
  turns(edits, before.start, edited, after.sheet.text.bytes)
}

proof fn is_in_outermost(forms: [Form], depth: Int) {
  require each_surrounds_next(forms) and 0 <= depth < forms.size
  claim forms[depth].is_in(forms[0].start, forms[0].sheet.text.bytes)
  decreases depth

  if depth > 0 {
    is_in_outermost(forms, depth - 1)
    written_is_in_text(forms[depth - 1])
  }
}

proof fn fits_if_held(session: Session, depth: Int, range: Range) {
  require session.is_between_characters(range) and 0 <= depth < session.forms.size

  spec each = session.forms[depth]
  claim if each.range().holds(range) { range.fits(each.start, each.sheet.text.bytes) }

  is_in_outermost(session.forms, depth)
}

proof fn blank_is_between_characters(session: Session, blank: Blank) {
  require session.forms.size > 0

  spec current = session.forms[session.forms.size - 1]

  require current.blanks.has(blank)

  claim session.is_between_characters(current.scale().span(blank.cells))

  is_in_outermost(session.forms, session.forms.size - 1)
  edge_is_between_characters(current.sheet.cells, blank.cells.first)
  edge_is_between_characters(current.sheet.cells, blank.cells.end)
}

proof fn follows_edit(change: Edit, follow_ups: [Edit], before: Form, after: Form) {
  require change.range.fits(before.start, before.sheet.text.bytes)
  require follows_up(follow_ups, before, after, change.range, change.text.bytes)
  claim turns([change] + follow_ups, before.start, before.sheet.text.bytes, after.sheet.text.bytes)
}

// A call's edits are within the snippet, or else its one edit ends it, starts another or is empty.
proof fn keeps_up_with(session: Session, before: Session, edits: [Edit]) {
  require edits.size > 0

  spec first = edits[0]

  require session.is_edited_from(before, edits)
    or edits.size == 1
      and if session.forms.first() is some(now) {
        (now.start == first.range.start and now.sheet.text == first.text)
          or (session == before and is_ignored(first))
      }

  claim session.keeps_up(before, edits)

  prove every document: List<u8> {
    if before.agrees_with(document) and first.range.fits(0, document) {
      applied(edits, 0, document) is some(after) and session.agrees_with(after)
    }
  } by {
    if session.is_edited_from(before, edits) {
      was = before.forms[0]
      turns_within(
        edits,
        was.start,
        was.sheet.text.bytes,
        document[..was.start],
        document[was.range().end..],
      )
    }
  }
}

proof fn follows_up_outward(
  inner_edits: [Edit],
  outer_edits: [Edit],
  inner: Form,
  new_inner: Form,
  outer: Form,
  new_outer: Form,
  typed: Range,
  text: [u8],
) {
  require outer.surrounds(inner) and typed.fits(inner.start, inner.sheet.text.bytes)
  require follows_up(inner_edits, inner, new_inner, typed, text)
  require follows_up(outer_edits, outer, new_outer, inner.range(), new_inner.sheet.text.bytes)
  claim typed.fits(outer.start, outer.sheet.text.bytes)
  claim follows_up(inner_edits + outer_edits, outer, new_outer, typed, text)

  written_is_in_text(outer)
  whole = outer.sheet.text.bytes
  before = whole[..inner.start - outer.start]
  after = whole[inner.range().end - outer.start..]
  edited = replaced(inner.sheet.text.bytes, inner.start, typed, text)
  turns_within(inner_edits, inner.start, edited, before, after)
  turns_twice(
    inner_edits,
    outer_edits,
    outer.start,
    before + edited + after,
    before + new_inner.sheet.text.bytes + after,
  )
}

// What follows from writing a key or a template at the place that was found for it.
proof fn goes_where_meant(session: Session, before: Session, place: Place, change: Edit) {
  spec depth = session.forms.size - 1
  spec is_afresh = before.is_afresh_at(change.range)

  require session.is_written_where_meant(before, place, change)

  claim if place.reworded is not none { session.has_only_reworded(before, change.text) }
  claim if place.reworded is none { session.gives_to_active(before, change) }
  claim if is_afresh { session.gives_to_empty(before, change) }

  if place.reworded is some(cell) {
    was = before.forms[depth]
    only_literal_text_grows(session.forms[depth], was, cell, change.range, change.text.bytes)
  } else {
    // The active blank keeps its edges even while typing carries on in a mirror.
    goes_to_active(session, before, place, change)
    if is_afresh { goes_to_empty(session, before, place, change) }
  }
}

// All that still holds once the edit has settled.
proof fn is_placed(
  session: Session,
  written: Session,
  before: Session,
  place: Place,
  change: Edit,
) {
  spec range = change.range
  spec depth = written.forms.size - 1

  require not is_ignored(change)
  require written.is_written_where_meant(before, place, change)
    and session.has_settled(written, place)

  claim session.keeps_promises_of_edit(before, change)
  claim if before.active_at(range) is not none { session.forms.size == written.forms.size }
  claim if before.active_at(range) is not none and place.reworded is none {
    session.typing == :afresh
  }

  goes_where_meant(written, before, place, change)
  current = written.forms[depth]
  prove if place.blank is some(blank) {
    current.blanks.has(blank) and not current.wrote_literal_text()
  }

  prove if current.has_blanks() { session.forms == written.forms }
  if place.reworded is not none {
    prove before.carries_rewording_on_at(range) and session.forms == written.forms
    prove session.has_only_reworded(before, change.text)
  } else {
    prove session.has_only_replaced(before, range, change.text)
    prove session.gives_to_active(before, change)
    prove if not before.is_in_mirror_at(range) { session.gives_to_empty(before, change) }
  }
}

proof fn goes_to_active(session: Session, before: Session, place: Place, change: Edit) {
  spec range = change.range

  require if before.active_at(range) is some(blank) {
    place == Place { blank, range, typed: range }
      and are_written(session.forms, before.forms, place, change.text.bytes)
  }

  claim session.gives_to_active(before, change)

  if before.active_at(range) is some(blank) {
    last = before.forms.size - 1
    typed_text_is_in_blank(session.forms[last], before.forms[last], blank, range, change.text.bytes)
  }
}

proof fn goes_to_empty(session: Session, before: Session, place: Place, change: Edit) {
  spec range = change.range
  spec depth = before.reach(range) - 1

  require depth >= 0 and place.typed == range and before.forms[depth].favors_empty(place)
  require are_written(session.forms, before.forms[..depth + 1], place, change.text.bytes)

  claim session.gives_to_empty(before, change)

  was = before.forms[depth]
  if was.leaves_to_empty(range) and place.blank is some(blank) {
    typed_text_is_in_blank(session.forms[depth], was, blank, range, change.text.bytes)
  }
}

proof fn highlight_has_its_blank(
  session: Session,
  update: Update,
  document: [u8],
  highlight: Highlight,
) {
  require session.is_shown_by(update) and session.agrees_with(document)
  require update.highlights.has(highlight)
  claim highlight.range.fits(0, document)
  claim any blank in update.highlights {
    not blank.is_mirror
      and (blank.depth, blank.number) == (highlight.depth, highlight.number)
      and in_style(blank.range.text_in(document), highlight.style)
        == highlight.range.text_in(document)
  }

  each = session.forms[highlight.depth]
  is_in_outermost(session.forms, highlight.depth)
  if each.blanks.first_where(blank => each.marks_blank(highlight, blank)) is some(blank) {
    span_in_document(each, blank.cells.first, blank.cells.end, document)
  }

  if each.sheet.mirrors.first_where(mirror => each.marks_mirror(highlight, mirror))
      is some(mirror) {
    prove has_its_blank(mirror, each.blanks)
    span_in_document(each, mirror.cell, mirror.cell + 1, document)
    span_in_document(each, mirror.source.first, mirror.source.end, document)
  }
}
