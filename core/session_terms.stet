// The terms that the claims in snippet.stet use, grouped by the promises that README.md lists under
// "What's proved". A term that takes `before` compares the session with the one before the call.
part of snippet

// ---- The running templates, which the other terms are built on ----

// How many templates are running.
pub spec fn Session.depth(self) -> Int { @forms.size }

// How many templates there are, from the outermost to the innermost one that a range is inside.
pub spec fn Session.reach(self, range: Range) -> Int {
  claim 0 <= result <= @forms.size and (result == 0 or @forms[result - 1].takes(range))
  claim every depth in result..@forms.size { not @forms[depth].takes(range) }

  if @forms.find_last_where(each => each.takes(range)) is some(depth) { depth + 1 } else { 0 }
}

// Whether each template has the next one's text, where that was inserted.
spec fn each_surrounds_next(forms: [Form]) -> Bool {
  every depth in 1..forms.size { forms[depth - 1].surrounds(forms[depth]) }
}

// What's left once the innermost forms that have no blanks are finished.
spec fn without_finished(forms: [Form]) -> [Form] {
  claim result.is_prefix_of(forms) and (result.is_empty() or result[result.size - 1].has_blanks())
  claim every depth in result.size..forms.size { not forms[depth].has_blanks() }

  last = forms.last() else return forms
  if last.has_blanks() { forms } else { without_finished(forms[..forms.size - 1]) }
}

// The innermost template's active blank, unless that has been removed.
spec fn Session.active_blank(self) -> Blank? {
  current = try @forms.last()
  current.blanks.first_where(blank => blank.number == current.active)
}

// The active blank, if this range is a caret at either of its edges, or is all of it.
spec fn Session.active_at(self, range: Range) -> Blank? {
  blank = try @active_blank()
  span = @forms[@forms.size - 1].scale().span(blank.cells)
  if is_edge_or_all(range, span) { blank } else { none }
}

// Whether an edit is one that `edited` takes no notice of.
pub spec fn is_ignored(change: Edit) -> Bool {
  replaces_nothing_with_nothing(change.range, change.text.bytes)
}

// ---- Your document keeps up ----

// Whether a document has the session's text at the session's range.
pub spec fn Session.agrees_with(self, document: [u8]) -> Bool {
  if @forms.first() is some(outermost) { outermost.is_in(0, document) }
}

// Whether these edits take any document that agreed with the earlier session to one that agrees
// with this one. The first edit is the user's or the insertion, and has to be in the document. The
// others are follow-ups, which can always be made, and only touch a snippet that's still running.
pub spec fn Session.keeps_up(self, before: Session, edits: [Edit]) -> Bool {
  (edits.size <= 1 or @is_edited_from(before, edits)) and every document: List<u8> {
    if before.agrees_with(document) and (edits.is_empty() or edits[0].range.fits(0, document)) {
      applied(edits, 0, document) is some(after) and @agrees_with(after)
    }
  }
}

// Whether these edits lie within the snippet, and turn its earlier text into its present one.
pub spec fn Session.is_edited_from(self, before: Session, edits: [Edit]) -> Bool {
  before.forms.first() is some(was)
    and @forms.first() is some(now)
    and now.start == was.start
    and turns(edits, was.start, was.sheet.text.bytes, now.sheet.text.bytes)
}

// ---- Mirrors match ----

// Whether an update offers the options that choose accepts, and highlights each blank and linked
// mirror of the running templates, and nothing else. The session knows of any selection that it
// has.
pub spec fn Session.is_shown_by(self, update: Update) -> Bool {
  update.options == @options()
    and @are_marked(update.highlights, @forms.size)
    and (update.selection is none or update.selection == @selection)
}

// Whether these are the highlights of this many templates, from the outermost inward.
spec fn Session.are_marked(self, highlights: [Highlight], count: Int) -> Bool {
  (every each in highlights { 0 <= each.depth < count }) and every depth, each in @forms {
    if depth < count {
      each.is_marked_by(highlights, depth, depth < @forms.size - 1)
    }
  }
}

// ---- Links last, nothing else changes, and an outer template carries on ----

// Whether the innermost template that a range is inside has taken an edit there, and those around
// it are as they were left. Any of them may have finished, but only if it has no blank left.
pub spec fn Session.has_only_replaced(self, before: Session, range: Range, text: Str) -> Bool {
  every depth in 0..before.reach(range) {
    was = before.forms[depth]
    if depth < before.reach(range) - 1 {
      if depth < @forms.size { @forms[depth].is_rewritten(was) } else { not was.has_blanks() }
    } else {
      any place: Place {
        place.typed == range
          and place.reworded is none
          and @is_written_or_finished(depth, was, place, text)
      }
    }
  }
}

// Whether the template at this depth has taken an edit at a place, or has finished because that
// left it no blank.
spec fn Session.is_written_or_finished(
  self,
  depth: Int,
  was: Form,
  place: Place,
  text: Str,
) -> Bool {
  was.has(place)
    and if 0 <= depth < @forms.size {
      @forms[depth].is_written(was, place, text.bytes)
    } else {
      was.surviving_blanks(place.range, place.owner(was.scale())).is_empty()
    }
}

// ---- A styled copy passes nothing on ----

// Whether the template that took an edit has kept it in any styled copy of its own that it's
// inside.
pub spec fn Session.keeps_edit_in_copies(self, before: Session, range: Range, text: Str) -> Bool {
  depth = before.reach(range) - 1
  if 0 <= depth < @forms.size {
    @forms[depth].keeps_edit_in_copies(before.forms[depth], range, text.bytes)
  }
}

// ---- The active blank gets what's typed, and otherwise an empty blank is preferred ----

// Whether an edit at either edge of the active blank, or over all of it, went to that blank.
pub spec fn Session.gives_to_active(self, before: Session, change: Edit) -> Bool {
  blank = before.active_at(change.range) else return true
  last = before.forms.size - 1
  @forms.size >= before.forms.size
    and @forms[last].is_typed_in(before.forms[last], blank, change.range, change.text.bytes)
}

// Whether an edit at some empty blanks went to the preferred one, unless the active blank of their
// template was there too.
pub spec fn Session.gives_to_empty(self, before: Session, change: Edit) -> Bool {
  depth = before.reach(change.range) - 1
  if depth >= 0 and before.forms[depth].leaves_to_empty(change.range) {
    was = before.forms[depth]
    depth < @forms.size and any blank in was.blanks {
      was.prefers(blank, change.range)
        and @forms[depth].is_typed_in(was, blank, change.range, change.text.bytes)
    }
  }
}

// Whether what's added at a range carries on neither a rewording nor typing in a mirror.
pub spec fn Session.is_afresh_at(self, range: Range) -> Bool {
  not @carries_rewording_on_at(range) and not @is_in_mirror_at(range)
}

// Whether the user is typing in a mirror, and this is their caret.
pub spec fn Session.is_in_mirror_at(self, caret: Range) -> Bool {
  @typing == :in_mirror and @selection == caret
}

// Whether an edit has only started typing in a mirror if it was in one, and not at the active
// blank's edge.
pub spec fn Session.types_in_mirror_only_if_there(self, before: Session, range: Range) -> Bool {
  reach = before.reach(range)
  if @typing == :in_mirror {
    reach > 0 and before.forms[reach - 1].has_mirror_at(range) and before.active_at(range) is none
  }
}

// ---- A move only changes which blank is active ----

// Whether the session knows of an update's selection, or else still of the one that it did.
pub spec fn Session.knows_selection(self, before: Session, update: Update) -> Bool {
  @selection == (update.selection else before.selection)
}

// All that's claimed of an ordinary move.
spec fn Session.keeps_promises_of_move(self, before: Session, selection: Range) -> Bool {
  @has_only_changed_active(before, selection)
    and (if before.stays_in_active(selection) { @forms == before.forms })
    and @has_entered_empty(before, selection)
    and @rewords_if_finished(@depth() < before.depth())
}

// Whether a move changed no template, or else only finished those that it left, and made one of the
// next one's blanks active. The active blank keeps its edges, unless the caret has just arrived at
// an empty blank there.
pub spec fn Session.has_only_changed_active(self, before: Session, selection: Range) -> Bool {
  last = before.reach(selection) - 1
  @forms == before.forms
    or (last >= 0
      and (before.active_at(selection) is none
        or before.selection != selection and before.forms[last].has_empty_blank_at(selection))
      and @forms.size == last + 1
      and @forms[..last] == before.forms[..last]
      and @forms[last].is_entered(before.forms[last]))
}

// Whether a move goes from inside the active blank to one of its edges, or to all of it.
pub spec fn Session.stays_in_active(self, selection: Range) -> Bool {
  @active_at(selection) is not none and @forms[@forms.size - 1].active_holds(@selection)
}

// Whether a caret that has just arrived at some empty blanks made the preferred one active, unless
// that one is nested in the blank that was, or the caret hasn't left that blank.
pub spec fn Session.has_entered_empty(self, before: Session, caret: Range) -> Bool {
  last = before.reach(caret) - 1
  if last < 0 or before.selection == caret { return true }
  was = before.forms[last]
  if was.active_holds(before.selection) and was.active_holds(caret) { return true }
  if was.has_empty_blank_at(caret) {
    @forms.size == last + 1 and any blank in was.blanks {
      was.prefers(blank, caret)
        and (@forms[last].active == blank.number or was.is_nested_in_active(blank))
    }
  }
}

// ---- A spelling fix keeps the active blank ----

// Whether an edit that didn't touch the selection has left a note of where the user was, unless it
// removed the active blank or finished its template. One that's ignored keeps the last note.
pub spec fn Session.has_bookmarked(self, before: Session, change: Edit) -> Bool {
  if is_ignored(change) { return @bookmark == before.bookmark }
  last = before.forms.size - 1
  is_apart = before.selection is some(selection)
    and (change.range.end < selection.start or selection.end < change.range.start)
  if last >= 0
      and is_apart
      and @forms.size == before.forms.size
      and @forms[last].has_blank(before.forms[last].active) == (before.active_blank() is not none) {
    @bookmark is some(bookmark)
      and bookmark.active == before.forms[last].active
      and bookmark.typing == before.typing
  } else {
    @bookmark is none
  }
}

// The bookmark, if a move to this selection returns to it.
spec fn Session.bookmark_at(self, selection: Range) -> Bookmark? {
  if @bookmark is some(bookmark) and bookmark.selections.has(selection) { bookmark } else { none }
}

// Whether the bookmark's blank is active again, and no text, blank or link has changed. The only
// typing that can carry on is the bookmark's.
spec fn Session.has_returned(self, before: Session, bookmark: Bookmark) -> Bool {
  last = before.forms.size - 1
  @forms.size == before.forms.size
    and (@typing == bookmark.typing or @typing == :afresh)
    and if last >= 0 {
      @forms[..last] == before.forms[..last]
        and @forms[last].has_returned(before.forms[last], bookmark.active)
    }
}

// ---- A rewording carries on where it was ----

pub spec fn Session.is_rewording(self) -> Bool { @typing is :rewording(_) }

// Whether the user is rewording, and this is their caret.
pub spec fn Session.is_rewording_at(self, caret: Range) -> Bool {
  @is_rewording() and @selection == caret
}

// Whether the caret is in this cell of the innermost template's literal text, and that template has
// a blank left.
spec fn Session.is_in_literal_text(self, cell: Int) -> Bool {
  @forms.last() is some(current)
    and current.has_blanks()
    and @selection is some(caret)
    and current.has_literal_text_at(cell, caret)
}

// Whether what's added at a range carries a rewording on: it's that caret, and two blanks don't
// touch there.
pub spec fn Session.carries_rewording_on_at(self, range: Range) -> Bool {
  @is_rewording_at(range) and not @forms[@forms.size - 1].has_two_blanks_at(range)
}

// Whether every template is still running, and only the innermost one's literal text has grown.
// Those around it just passed that on.
pub spec fn Session.has_only_reworded(self, before: Session, text: Str) -> Bool {
  :rewording(cell) = before.typing else return false
  caret = before.selection else return false
  @forms.size >= before.forms.size and every depth, was in before.forms {
    if depth < before.forms.size - 1 {
      @forms[depth].is_rewritten(was)
    } else {
      @forms[depth].has_reworded(was, cell, caret, text.bytes)
    }
  }
}

// ---- When a rewording starts and ends ----

// Whether an edit has started a rewording just if it went to the literal text of a template that's
// still running, or finished one that stood in literal text and left the caret at its end.
pub spec fn Session.rewords_if_literal(self, before: Session, range: Range) -> Bool {
  has_finished = @depth() != before.reach(range)
  @is_rewording()
    == if has_finished { @is_after_literal_text() } else { ends_in_literal_text(@forms) }
}

// Whether a rewording has started just if a template has finished that stood in literal text, with
// the caret at its end. Any earlier typing has ended.
pub spec fn Session.rewords_if_finished(self, is_finished: Bool) -> Bool {
  if is_finished and @is_after_literal_text() {
    @rewords_after_written()
  } else {
    @typing == :afresh
  }
}

// Whether any rewording goes on at the caret that an edit has selected. One that selects nothing
// has to leave it as it was.
pub spec fn Session.rewords_at_caret(self, before: Session, selection: Range?) -> Bool {
  if not @is_rewording() { return true }
  if selection is none {
    self == before
  } else {
    @selection == selection and @rewords_after_written()
  }
}

// Whether the user is rewording right after the latest edit's text, or the finished template's.
spec fn Session.rewords_after_written(self) -> Bool {
  @is_after_literal_text() and @typing == :rewording(@forms[@forms.size - 1].written_cell())
}

// Whether the caret is right after the latest edit or nested template in the innermost template,
// and that went to its literal text.
spec fn Session.is_after_literal_text(self) -> Bool {
  ends_in_literal_text(@forms) and @selection == @forms[@forms.size - 1].after_written()
}

// Whether the innermost template's latest edit went to its literal text, and left it a blank.
spec fn ends_in_literal_text(forms: [Form]) -> Bool {
  forms.last() is some(current) and current.wrote_literal_text() and current.has_blanks()
}

// ---- Tab goes in order ----

// Whether a template that has blanks is now the innermost one, with its first blank selected.
pub spec fn Session.has_begun(self, template: Template, selection: Range?) -> Bool {
  if has_blanks(template) {
    @forms.last() is some(current)
      and selection is some(range)
      and current.has_begun(template, range)
  }
}

// Whether Tab went to the innermost template's next blank and selected it. If there's none, it has
// to select the exit, and leave the templates around that one exactly as they were.
pub spec fn Session.has_tabbed(self, before: Session, selection: Range?) -> Bool {
  was = before.forms.last() else return @forms == before.forms and selection is none
  last = before.forms.size - 1
  if any blank in was.blanks { blank.number > was.active } {
    @has_stepped(before, selection) and @forms[last].active > was.active
  } else {
    @forms == without_finished(before.forms[..last]) and selection == was.exit_span()
  }
}

// Whether Shift-Tab went to the innermost template's previous blank and selected it, or did nothing
// because there's none.
pub spec fn Session.has_tabbed_back(self, before: Session, selection: Range?) -> Bool {
  if before.forms.last() is some(was) and any blank in was.blanks { blank.number < was.active } {
    @has_stepped(before, selection) and @forms[@forms.size - 1].active < was.active
  } else {
    @forms == before.forms and selection is none
  }
}

// Whether only the innermost template's active blank has changed, with none skipped, and this is
// the new one's range.
spec fn Session.has_stepped(self, before: Session, selection: Range?) -> Bool {
  last = before.forms.size - 1
  @forms.size == before.forms.size
    and last >= 0
    and @forms[..last] == before.forms[..last]
    and selection is some(range)
    and @forms[last].has_stepped(before.forms[last], range)
}

// ---- An edit outside ends the session ----

// Whether a range is at least partly outside every template that's running.
pub spec fn Session.is_outside(self, range: Range) -> Bool {
  every each in @forms { not each.range().holds(range) }
}

// Whether an edit has ended the session, unless it was ignored, and nothing follows it.
pub spec fn Session.has_let_go(self, change: Edit, update: Update) -> Bool {
  update.edits.is_empty() and update.selection is none and (not @is_active() or is_ignored(change))
}

// ---- Only bad calls are refused, and a choice gives its option ----

// Whether a range runs forward, could be in a document, and splits no character of the snippet.
pub spec fn Session.accepts(self, range: Range) -> Bool {
  0 <= range.start and range.end <= largest_size and @is_between_characters(range)
}

pub spec fn Session.is_between_characters(self, range: Range) -> Bool {
  range.start <= range.end and not @splits(range.start) and not @splits(range.end)
}

pub spec fn Session.splits(self, offset: Int) -> Bool {
  outermost = @forms.first() else return false
  text = outermost.text()
  at = offset - outermost.range().start
  0 < at < text.size and not text.is_boundary(at)
}

pub spec fn Session.options(self) -> [Text] { @active_blank()?.options else [] }

// Whether the active blank is the one that it was, and has this text.
pub spec fn Session.has_in_active(self, before: Session, text: Str) -> Bool {
  before.active_blank() is some(blank)
    and @forms.size == before.forms.size
    and @active_blank() == blank
    and @forms[@forms.size - 1].text_in(blank) == text.bytes
}
