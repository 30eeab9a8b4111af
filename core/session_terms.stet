// The terms that the claims about a session use.
part of snippet

// Whether a range runs forward, could be in a document, and splits no character of the snippet.
pub spec fn Session.accepts(self, range: Range) -> Bool {
  0 <= range.start and range.end <= 1 << 56 and @is_between_characters(range)
}

pub spec fn Session.is_between_characters(self, range: Range) -> Bool {
  range.start <= range.end and not @splits(range.start) and not @splits(range.end)
}

pub spec fn Session.splits(self, offset: Int) -> Bool {
  outermost = @forms.first() else return false
  text = outermost.text()
  at = offset - outermost.range().start
  0 < at < text.size and not text.is_boundary(at)
}

// Whether a range is at least partly outside every template that's running.
pub spec fn Session.is_outside(self, range: Range) -> Bool {
  every each in @forms { not each.range().holds(range) }
}

// Whether the form at this depth takes an edit of this range, and none that's nested in it does.
pub spec fn Session.is_innermost(self, depth: Int, range: Range) -> Bool {
  0 <= depth < @forms.size
    and @forms[depth].takes(range)
    and every inner in depth + 1..@forms.size { not @forms[inner].takes(range) }
}

// The innermost template's active blank, unless that has been removed.
spec fn Session.active_blank(self) -> Blank? {
  current = try @forms.last()
  current.blanks.first_where(blank => blank.number == current.active)
}

pub spec fn Session.options(self) -> [Text] { @active_blank()?.options else [] }

// Whether an update offers the options that choose accepts.
pub spec fn Session.is_shown_by(self, update: Update) -> Bool { update.options == @options() }

// Whether a document has the session's text at the session's range.
pub spec fn Session.agrees_with(self, document: [u8]) -> Bool {
  if @forms.first() is some(outermost) { outermost.is_in(0, document) }
}

// Whether these edits take any document that agreed with the earlier session to one that agrees
// with this one. The first edit is the user's or the insertion, and has to be in the document. The
// others are follow-ups, which can always be made, and only touch a snippet that's still running.
pub spec fn Session.keeps_up(self, before: Session, edits: [Edit]) -> Bool {
  (edits.size <= 1 or @is_edited_from(before, edits)) and every document: List<u8> {
    if before.agrees_with(document) and (edits.is_empty() or edits[0].range.fits(0, document)) {
      applied(edits, 0, document) is some(after) and @agrees_with(after)
    }
  }
}

// Whether these edits lie within the snippet, and turn its earlier text into its present one.
pub spec fn Session.is_edited_from(self, before: Session, edits: [Edit]) -> Bool {
  before.forms.first() is some(was)
    and @forms.first() is some(now)
    and now.start == was.start
    and turns(edits, was.start, was.sheet.text.bytes, now.sheet.text.bytes)
}

// What's left once the innermost forms that have no blanks are finished.
spec fn without_finished(forms: [Form]) -> [Form] {
  claim result.is_prefix_of(forms) and (result.is_empty() or result[result.size - 1].has_blanks())
  claim every depth in result.size..forms.size { not forms[depth].has_blanks() }

  last = forms.last() else return forms
  if last.has_blanks() { forms } else { without_finished(forms[..forms.size - 1]) }
}

spec fn are_nested(forms: [Form]) -> Bool {
  every depth in 1..forms.size { forms[depth - 1].surrounds(forms[depth]) }
}

// Whether the last form took an edit, and those around it only passed it on.
spec fn are_written(forms: [Form], before: [Form], place: Place, text: [u8]) -> Bool {
  forms.size == before.size and every depth, each in forms {
    if depth < forms.size - 1 {
      each.is_rewritten(before[depth])
    } else {
      each.is_written(before[depth], place, text)
    }
  }
}

// Whether these edits, after the user's own, turn a form's earlier text into its later one.
spec fn follows_up(edits: [Edit], before: Form, after: Form, typed: Range, text: [u8]) -> Bool {
  edited = replaced(before.sheet.text.bytes, before.start, typed, text)
  turns(edits, before.start, edited, after.sheet.text.bytes)
}

proof fn is_in_outermost(forms: [Form], depth: Int) {
  require are_nested(forms) and 0 <= depth < forms.size
  claim forms[depth].is_in(forms[0].start, forms[0].sheet.text.bytes)
  decreases depth

  if depth > 0 {
    is_in_outermost(forms, depth - 1)
    written_is_in_text(forms[depth - 1])
  } else {
    edge_is_between_characters(forms[0].sheet.cells, 0)
  }
}

proof fn fits_if_held(session: Session, depth: Int, range: Range) {
  require session.is_between_characters(range) and 0 <= depth < session.forms.size

  spec each = session.forms[depth]
  claim if each.range().holds(range) { range.fits(each.start, each.sheet.text.bytes) }

  is_in_outermost(session.forms, depth)
  is_in_outermost(session.forms, 0)
}

proof fn blank_is_between_characters(session: Session, blank: Blank) {
  require session.forms.size > 0

  spec current = session.forms[session.forms.size - 1]

  require current.blanks.has(blank)

  claim session.is_between_characters(current.scale().span(blank.cells))

  is_in_outermost(session.forms, session.forms.size - 1)
  run_in_whole(current.sheet.cells, blank.cells.first, blank.cells.end)
  edge_is_between_characters(current.sheet.cells, blank.cells.first)
  edge_is_between_characters(current.sheet.cells, blank.cells.end)
}

proof fn follows_edit(change: Edit, follow_ups: [Edit], before: Form, after: Form) {
  require change.range.fits(before.start, before.sheet.text.bytes)
  require follows_up(follow_ups, before, after, change.range, change.text.bytes)
  claim turns([change] + follow_ups, before.start, before.sheet.text.bytes, after.sheet.text.bytes)

  text = before.sheet.text.bytes
  turns_twice(
    [change],
    follow_ups,
    before.start,
    text,
    replaced(text, before.start, change.range, change.text.bytes),
  )
}

// A call's edits are within the snippet, or else its one edit ends it, starts another or is empty.
proof fn keeps_up_with(session: Session, before: Session, edits: [Edit]) {
  require edits.size > 0

  spec first = edits[0]

  require session.is_edited_from(before, edits)
    or edits.size == 1
      and if session.forms.first() is some(now) {
        (now.start == first.range.start and now.sheet.text == first.text)
          or (session == before and first.range.is_empty() and first.text.is_empty())
      }

  claim session.keeps_up(before, edits)

  prove every document: List<u8> {
    if before.agrees_with(document) and first.range.fits(0, document) {
      applied(edits, 0, document) is some(after) and session.agrees_with(after)
    }
  } by {
    if session.is_edited_from(before, edits) {
      was = before.forms[0]
      turns_within(
        edits,
        was.start,
        was.sheet.text.bytes,
        document[..was.start],
        document[was.range().end..],
      )
      prove document == document[..was.start] + was.sheet.text.bytes + document[was.range().end..]
    }
  }
}

proof fn follows_up_outward(
  inner_edits: [Edit],
  outer_edits: [Edit],
  inner: Form,
  new_inner: Form,
  outer: Form,
  new_outer: Form,
  typed: Range,
  text: [u8],
) {
  require outer.surrounds(inner) and typed.fits(inner.start, inner.sheet.text.bytes)
  require follows_up(inner_edits, inner, new_inner, typed, text)
  require follows_up(outer_edits, outer, new_outer, inner.range(), new_inner.sheet.text.bytes)
  claim typed.fits(outer.start, outer.sheet.text.bytes)
  claim follows_up(inner_edits + outer_edits, outer, new_outer, typed, text)

  written_is_in_text(outer)
  whole = outer.sheet.text.bytes
  before = whole[..inner.start - outer.start]
  after = whole[inner.range().end - outer.start..]
  edited = replaced(inner.sheet.text.bytes, inner.start, typed, text)
  prove replaced(whole, outer.start, typed, text) == before + edited + after
  turns_within(inner_edits, inner.start, edited, before, after)
  turns_twice(
    inner_edits,
    outer_edits,
    outer.start,
    before + edited + after,
    before + new_inner.sheet.text.bytes + after,
  )
}
