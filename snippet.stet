// Runs the editing session after a template is inserted: ordered blanks, linked copies that may
// have a style, choices, and further templates nested inside a blank.
//
// Keep a Session beside each document. Tell it about the user's edits and caret moves, and carry
// out the Update that each call returns. Offsets count UTF-8 bytes from the document's start.

pub module

// A panic or an endless loop here would take the caller's editor down.
must not panic
must terminate

part core/whereabouts, core/session_terms, core/session_lemmas

import ./core/edits {
  applied, is_empty_edit, replaced, replaces_nothing_with_nothing, turns, turns_twice, turns_within,
}
import ./core/cells { edge_is_between_characters, run_in_whole }
import ./core/form {
  Form, edit_stays_in_copies, has_blanks, only_literal_text_grows, span_in_document,
  typed_text_is_in_blank, written_is_in_text,
}
import ./core/layout { has_its_blank }
import ./core/markers { selections_after }
import ./core/placing { Place, is_edge_or_all }
import ./core/ruler { largest_size }
import ./core/style { in_style }
import ./core/template { Blank }

pub type Part = template.Part
pub type Style = style.Style
pub type Template = template.Template
pub type TemplateError = template.TemplateError
pub type Range = edits.Range
pub type Edit = edits.Edit
pub type Highlight = form.Highlight
pub type State = form.State

// What the editor should do after a call.
pub data Update {
  // Make these one after another, since each one's range allows for those before it. The session
  // already knows about them, so don't report them back.
  edits: List<Edit>,
  // What to select once they're made, or none to leave the selection alone.
  selection: Range?,
  // These replace all earlier highlights. They go from the outermost template inward, and from left
  // to right in each. There are none once the session has ended.
  highlights: List<Highlight>,
  // The options to offer if the active blank is a choice. Pass the index of one to choose.
  options: List<Text>,
}

// A call that's refused changes nothing.
pub type Refusal = impossible_range(Range) | splits_character(Int) | no_such_option(Int)

Refusal is Shown {
  fn text(self) -> Text {
    match self {
      :impossible_range(range) => "no document has a range from {range.start} to {range.end}"
      :splits_character(offset) => "offset {offset} is inside a character: count UTF-8 bytes"
      :no_such_option(index) => "there's no option at index {index} to choose"
    }
  }
}

// Each form after the first is nested in the one before it, whose text includes its own. All but
// the last are suspended.
pub type Session {
  forms: List<Form>,
  // These three say where the user is, as core/whereabouts.stet explains.
  selection: Range? = none,
  typing: Typing = :afresh,
  bookmark: Bookmark? = none,
}
  claim each_surrounds_next(@forms)
    and if @forms.first() is some(outermost) { outermost.start <= largest_size }
  claim if @typing is :rewording(cell) { @is_in_literal_text(cell) }
  // The calls that return no edits leave the text as it is, and where it is.
  claim every pub method except [insert, edited, choose] { @keeps_up(old self, []) }

  // Only an edit leaves a bookmark, and no other call that changes anything keeps one.
  claim every pub method except [edited] { @bookmark is none or identical(self, old self) }

// The session is idle until a template is inserted, and again once that's finished.
pub fn Session.new() -> Session { Session { forms: [] } }

pub fn Session.is_active(self) -> Bool { not @forms.is_empty() }

// Where the outermost snippet is, or none if the session is idle.
pub fn Session.range(self) -> Range? { @forms.first()?.range() }

// What the document should have in that range.
pub fn Session.text(self) -> Text? {
  claim (result is not none) == @is_active() and (@range() is not none) == @is_active()
  claim every document: List<u8> {
    @agrees_with(document)
      == if result is some(text) and @range() is some(range) {
        range.fits(0, document) and range.text_in(document) == text.bytes
      } else {
        true
      }
  }

  @forms.first()?.text()
}

// Replaces a range with a template, and selects its first blank. The insertion itself is the first
// of the edits that are returned. Inside a running snippet, this suspends that snippet until the
// new one is finished. Anywhere else, it ends it. At the caret, it goes where a key would.
pub fn Session.insert(edit self, template: Template, range: Range) -> Update fails Refusal {
  spec rewords = (old self).carries_rewording_on_at(range)

  claim succeeds == (old self).accepts(range)
  claim if fails { identical(self, old self) }
  claim if succeeds { @is_shown_by(result) and @keeps_up(old self, result.edits) }
  claim if succeeds {
    @has_begun(template, result.selection) and @knows_selection(old self, result)
  }

  claim if succeeds { @rewords_if_finished(not has_blanks(template)) }
  claim if succeeds and rewords { @has_only_reworded(old self, template.text()) }
  claim if succeeds and not rewords { @has_only_replaced(old self, range, template.text()) }
  claim if succeeds and not rewords {
    @gives_to_active(old self, Edit { range, text: template.text() })
  }

  claim if succeeds and (old self).is_afresh_at(range) {
    @gives_to_empty(old self, Edit { range, text: template.text() })
  }

  claim if succeeds {
    around = if rewords { (old self).depth() } else { (old self).reach(range) }
    if has_blanks(template) { @depth() == around + 1 } else { @depth() <= around }
  }

  claim if succeeds {
    result.edits.first() == Edit { range, text: template.text() }
  }

  @check(range)
  carried = @place_to_carry_on(range)
  @drop_typing_and_bookmark()
  text = template.text()
  var changes: List<Edit> = [Edit { range, text }], start = range.start
  if (carried else @resume_at(range)) is some(place) {
    spec before = @forms
    follow_ups = @write(place, text)
    proof {
      follows_edit(changes[0], follow_ups, before[0], @forms[0])
      goes_where_meant(self, old self, place, changes[0])
      is_in_outermost(@forms, @forms.size - 1)
    }

    changes.append(follow_ups)
    start = @forms[@forms.size - 1].written_range().start
    prove 0 <= start <= 2 * largest_size by { written_is_in_text(@forms[@forms.size - 1]) }
  }

  @forms.push(Form(template, start))
  selection = @advance()
  proof keeps_up_with(self, old self, changes)
  @update(changes, selection)
}

// Reports an edit that the user has just made, whose range is in the document as it was before.
// An edit outside a snippet ends that snippet, and resumes the one around it if there is one.
// An edit of the literal text starts a rewording: what's typed next at the caret goes there too,
// even at the edge of a blank, a mirror or the snippet. Typing in a mirror carries on likewise.
pub fn Session.edited(edit self, change: Edit) -> Update fails Refusal {
  spec before = old self
  spec range = change.range
  spec rewords = before.carries_rewording_on_at(range) and not is_ignored(change)
  spec goes_by_range = not before.carries_rewording_on_at(range) and not is_ignored(change)

  // Only bad calls are refused, and they change nothing. Nor does an edit that's ignored.
  claim succeeds == before.accepts(range)
  claim if fails or is_ignored(change) { identical(self, before) }

  // The document keeps up, and mirrors match.
  claim if succeeds {
    @is_shown_by(result) and @keeps_up(before, [change] + result.edits)
  }

  claim if succeeds { @knows_selection(before, result) }

  // Nothing else changes.
  claim if succeeds and goes_by_range { @has_only_replaced(before, range, change.text) }

  // The active blank gets what's typed, or else an empty blank is preferred.
  claim if succeeds and not rewords { @gives_to_active(before, change) }
  claim if succeeds and before.is_afresh_at(range) and not change.text.is_empty() {
    @gives_to_empty(before, change)
  }

  // A rewording carries on where it was. Typing only starts where the edit went.
  claim if succeeds and rewords { @has_only_reworded(before, change.text) }
  claim if succeeds and rewords { @depth() == before.depth() and @is_rewording() }
  claim if succeeds and goes_by_range { @rewords_if_literal(before, range) }
  claim if succeeds and goes_by_range { @types_in_mirror_only_if_there(before, range) }
  claim if succeeds { @rewords_at_caret(before, result.selection) }

  // A spelling fix keeps the active blank.
  claim if succeeds { @has_bookmarked(before, change) }

  // An edit finishes the templates that it's outside of, and ends the session if that's all of
  // them.
  claim if succeeds and goes_by_range { @depth() <= before.reach(range) }
  claim if succeeds and before.is_outside(range) { @has_let_go(change, result) }

  @check(change.range)
  spot = @spot_apart_from(change)
  update = @take_in(change)
  if spot is some(earlier) { @leave_bookmark(earlier, change, update.edits) }
  update
}

// Reports that the caret or the selection has moved. If it's now in a blank or a mirror, that blank
// becomes the active one, and its template resumes if it was suspended. A styled copy counts as the
// text around it. A move never ends the session, so the user can look elsewhere and return. A move
// to where the session last put the selection or heard of it changes nothing, so it's safe to
// report after every call. Nor is it a move to report, right after an edit that didn't touch the
// selection, where that now stands: the user is then back where they were before the edit.
pub fn Session.moved(edit self, selection: Range) -> Update fails Refusal {
  claim succeeds == (old self).accepts(selection)
  claim if fails { identical(self, old self) }
  claim if succeeds {
    @is_shown_by(result) and result.edits.is_empty() and result.selection is none
  }

  claim if succeeds and (old self).selection != selection {
    @selection == selection and @bookmark is none
  }

  claim if old @selection == selection {
    identical(self, old self)
  } else if (old self).bookmark_at(selection) is some(bookmark) {
    fails or @has_returned(old self, bookmark)
  } else {
    fails or @keeps_promises_of_move(old self, selection)
  }

  @check(selection)
  if @selection == selection { return @update([], none) }
  bookmark = @bookmark
  @drop_typing_and_bookmark()
  if bookmark is some(earlier) and earlier.selections.has(selection) {
    @return_to(earlier, selection)
  } else {
    @arrive_at(selection)
  }

  @update([], none)
}

// Selects the next blank, as Tab does. After the last one, it finishes the innermost template and
// puts the caret at its exit. The blank that it was inserted in is then active again. If it stood
// in the literal text, and that caret is at its end, a rewording starts there.
pub fn Session.next(edit self) -> Update {
  claim @has_tabbed(old self, result.selection)
  claim @rewords_if_finished(@depth() < (old self).depth())
  claim @is_shown_by(result) and result.edits.is_empty() and @knows_selection(old self, result)

  @drop_typing_and_bookmark()
  selection = @advance()
  @update([], selection)
}

// Selects the previous blank, as Shift-Tab does. At a template's first, it stays there.
pub fn Session.previous(edit self) -> Update {
  claim @has_tabbed_back(old self, result.selection) and @typing == :afresh
  claim @is_shown_by(result) and result.edits.is_empty() and @knows_selection(old self, result)

  @drop_typing_and_bookmark()
  selection = if edit @forms.last() is some(current) { current.previous() } else { none }
  @selection = selection else @selection
  @update([], selection)
}

// Replaces the active choice's text with one of its options. The choice stays active, and the
// replacement is the first of the edits that are returned.
pub fn Session.choose(edit self, index: Int) -> Update fails Refusal {
  claim succeeds == (0 <= index < (old self).options().size)
  claim if fails { identical(self, old self) }
  claim if succeeds { @is_shown_by(result) and @keeps_up(old self, result.edits) }
  claim if succeeds {
    @is_edited_from(old self, result.edits) and @knows_selection(old self, result)
  }

  claim if succeeds {
    @has_in_active(old self, (old self).options()[index]) and @typing == :afresh
  }

  claim if succeeds {
    result.edits.first() is some(change)
      and if is_ignored(change) {
        @forms == old @forms
      } else {
        @depth() <= (old self).reach(change.range)
          and @has_only_replaced(old self, change.range, change.text)
      }
  }

  current = @forms.last() else fail :no_such_option(index)
  blank = current.active_blank() else fail :no_such_option(index)
  text = blank.options.get(index) else fail :no_such_option(index)
  change = Edit { range: current.range_of(blank), text }
  proof blank_is_between_characters(self, blank)
  proof run_in_whole(current.sheet.cells, blank.cells.first, blank.cells.end)
  prove @active_at(change.range) == blank
  @drop_typing_and_bookmark()
  var update = @take_in(change)
  update.edits.insert(0, change)
  update
}

// Ends every template and leaves the text as it is, as Escape does.
pub fn Session.cancel(edit self) -> Update {
  claim not @is_active() and result.selection is none
  claim @is_shown_by(result) and result.edits.is_empty()

  @drop_typing_and_bookmark()
  @forms.clear()
  @update([], none)
}

// Once a call's edits are made, each mirror that it highlights reads exactly like its blank in the
// caller's own document, in its style if it has one. The calls' claims give the two conditions.
pub proof fn mirrors_match_in_document(session: Session, update: Update, document: [u8]) {
  require session.is_shown_by(update) and session.agrees_with(document)
  claim every each in update.highlights { each.range.fits(0, document) }
  claim every mirror in update.highlights {
    any blank in update.highlights {
      not blank.is_mirror
        and (blank.depth, blank.number) == (mirror.depth, mirror.number)
        and in_style(blank.range.text_in(document), mirror.style) == mirror.range.text_in(document)
    }
  } by {
    highlight_has_its_blank(session, update, document, mirror)
  }

  prove every each in update.highlights { each.range.fits(0, document) } by {
    highlight_has_its_blank(session, update, document, each)
  }
}

// What's typed or inserted inside a styled copy stays as it is, and never changes the blank that it
// copied. The claims of insert and edited give the condition.
pub proof fn styled_copy_keeps_edit(session: Session, before: Session, range: Range, text: Str) {
  require session.has_only_replaced(before, range, text)
  claim session.keeps_edit_in_copies(before, range, text)

  depth = before.reach(range) - 1
  if 0 <= depth < session.forms.size {
    was = before.forms[depth]
    prove every place: Place {
      if place.typed == range
          and place.reworded is none
          and session.is_written_or_finished(depth, was, place, text) {
        session.forms[depth].keeps_edit_in_copies(was, range, text.bytes)
      }
    } by {
      edit_stays_in_copies(session.forms[depth], was, place, text.bytes)
    }
  }
}

// A range that's really in the caller's document is never refused.
pub proof fn accepts_any_range_in(session: Session, document: List<u8>, range: Range) {
  require session.agrees_with(document)
    and range.fits(0, document)
    and document.size <= largest_size
  claim session.accepts(range)
}

fn Session.take_in(edit self, change: Edit) -> Update {
  proved require @is_between_characters(change.range)
  claim if is_ignored(change) { identical(self, old self) } else { @bookmark is none }
  claim if not is_ignored(change) { @keeps_promises_of_edit(old self, change) }
  claim @knows_selection(old self, result)
  claim @rewords_at_caret(old self, result.selection)
  claim if (old self).is_outside(change.range) { @has_let_go(change, result) }
  claim if (old self).active_at(change.range) is not none and old @typing == :afresh {
    @typing == :afresh
  }

  claim if (old self).active_at(change.range) is not none {
    @is_edited_from(old self, [change] + result.edits)
  } by {
    is_in_outermost(old @forms, (old @forms).size - 1)
  }

  claim @is_shown_by(result) and @keeps_up(old self, [change] + result.edits) by {
    keeps_up_with(self, old self, [change] + result.edits)
  }

  if is_empty_edit(change.range, change.text) { return @update([], none) }
  carried = @place_to_carry_on(change.range)
  @drop_typing_and_bookmark()
  place = carried else @resume_at(change.range) else return @update([], none)
  spec before = @forms
  follow_ups = @write(place, change.text)
  proof follows_edit(change, follow_ups, before[0], @forms[0])
  spec written = self
  caret = @settle(place)
  proof is_placed(self, written, old self, place, change)
  @update(follow_ups, caret)
}

// Finishes the forms that an edit has left no blanks, and returns the caret that typing carries on
// from.
fn Session.settle(edit self, place: Place) -> Range {
  spec current = (old @forms)[(old @forms).size - 1]

  proved require @typing == :afresh and @forms.size > 0
  proved require if place.mirror is some(mirror) { current.sheet.mirrors.has(mirror) }
  claim @has_settled(old self, place) and @selection == result and @bookmark == old @bookmark

  caret = @forms[@forms.size - 1].caret(place)
  @drop_forms_without_blanks()
  @selection = caret
  if place.mirror is none { @start_rewording_if_due() } else { @typing = :in_mirror }
  caret
}

// Makes an ordinary move.
fn Session.arrive_at(edit self, selection: Range) {
  proved require @is_between_characters(selection) and @typing == :afresh
  proved require @selection != selection
  claim @keeps_promises_of_move(old self, selection)
    and @selection == selection
    and @bookmark == old @bookmark

  from = @selection
  @selection = selection
  if @find(selection) is some((depth, place)) and place.blank is not none {
    is_finishing = depth < @forms.size - 1
    @forms.truncate(depth + 1)
    meant = @forms[depth].place_on_arrival(place, from)
    prove meant.blank is some(blank) and @forms[depth].blanks.has(blank)
    @forms[depth].enter(meant)

    if is_finishing { @start_rewording_if_due() }
  }
}

// Selects the next blank, or else finishes the last form and selects its exit.
fn Session.advance(edit self) -> Range? {
  proved require @typing == :afresh
  claim @has_tabbed(old self, result)
  claim @rewords_if_finished(@depth() < (old self).depth())
  claim @selection == (result else old @selection)

  edit current = try @forms.last()
  if current.next() is some(blank) {
    @selection = blank
    return blank
  }

  exit = current.exit_range()
  _ = @forms.pop()
  @drop_forms_without_blanks()
  @selection = exit
  @start_rewording_if_due()
  exit
}

// Finds the innermost form that a range is in, and its place there.
fn Session.find(self, range: Range) -> (Size, Place)? {
  proved require @is_between_characters(range)
  claim (result is none) == (@reach(range) == 0)
  claim if result is some((depth, place)) {
    depth == @reach(range) - 1
      and place.typed == range
      and place.reworded is none
      and @forms[depth].has(place)
      and @forms[depth].favors_empty(place)
  }

  claim if @active_at(range) is some(blank) {
    result == (@forms.size - 1, Place { blank, range, typed: range })
  }

  for depth, each in reverse @forms {
    proof fits_if_held(self, depth, range)
    if each.place_of(range) is some(place) { return (depth, place) }
  }

  none
}

// Ends the forms that a range is outside of, and returns its place in the last one that's left.
fn Session.resume_at(edit self, range: Range) -> Place? {
  proved require @is_between_characters(range) and @typing == :afresh
  claim @forms == (old @forms)[..(old self).reach(range)] and (result is none) == @forms.is_empty()
  claim if result is some(place) {
    place.typed == range
      and place.reworded is none
      and @forms[@forms.size - 1].has(place)
      and @forms[@forms.size - 1].favors_empty(place)
  }

  claim if (old self).active_at(range) is some(blank) {
    @forms == old @forms and result == Place { blank, range, typed: range }
  }

  (depth, place) = @find(range) else {
    @forms.clear()
    return none
  }

  @forms.truncate(depth + 1)
  place
}

// Gives an edit to the last form, and then that form's new text to each one around it, so that
// their mirrors keep up while they're suspended.
fn Session.write(edit self, place: Place, text: Str) -> List<Edit> {
  spec before = old @forms

  proved require before.size > 0 and before[before.size - 1].has(place) and @typing == :afresh
  claim @forms.size == before.size and @forms[0].start == before[0].start
  claim are_written(@forms, before, place, text.bytes)
  claim if place.mirror is some(mirror) { @forms[@forms.size - 1].sheet.mirrors.has(mirror) }
  claim place.typed.fits(before[0].start, before[0].sheet.text.bytes)
  claim follows_up(result, before[0], @forms[0], place.typed, text.bytes)
  claim if every each in @forms { each.blanks.is_empty() } { result.is_empty() }

  last = @forms.size - 1
  var follow_ups = @forms[last].write(place, text)
  for depth in reverse 0..last {
    invariant @forms.size == before.size
      and @forms[last].is_written(before[last], place, text.bytes)
    invariant every at in 0..=last { @forms[at].start == before[at].start }
    invariant every at in 0..depth { @forms[at] == before[at] }
    invariant every at in depth..last {
      @forms[at].is_rewritten(before[at])
        and @forms[at].written_text() == @forms[at + 1].sheet.text.bytes
    }

    // The edits so far give the last form that's done its new text. The next one's then follow on.
    invariant follows_up(follow_ups, before[depth], @forms[depth], place.typed, text.bytes)

    outer_edits = @forms[depth].rewrite(copy @forms[depth + 1].text())
    proof follows_up_outward(
      follow_ups,
      outer_edits,
      before[depth + 1],
      @forms[depth + 1],
      before[depth],
      @forms[depth],
      place.typed,
      text.bytes,
    )
    follow_ups.append(outer_edits)
  }

  // Those mirrors may have pushed the nested forms along.
  spec unmoved = @forms
  for depth in 0..last {
    invariant every at in 0..=last { @forms[at].is_moved(unmoved[at]) }
    invariant every at in 0..last { @forms[at].written_text() == @forms[at + 1].sheet.text.bytes }
    invariant every at in 0..depth { @forms[at].surrounds(@forms[at + 1]) }
    invariant @forms[depth].range().end <= @forms[0].range().end

    proof written_is_in_text(@forms[depth])
    @forms[depth + 1].move_to(@forms[depth].written_range().start)
  }

  follow_ups
}

fn Session.drop_forms_without_blanks(edit self) {
  claim @forms == without_finished(old @forms)

  while @forms.last() is some(current) and not current.has_blanks() { _ = @forms.pop() }
}

fn Session.check(self, range: Range) fails Refusal {
  claim succeeds == @accepts(range)

  if range.start < 0 or range.end < range.start or Size.of(range.end) is none {
    fail :impossible_range(range)
  }

  outermost = @forms.first() else return
  text = outermost.text()
  start = outermost.range().start
  for offset in [range.start, range.end] {
    if 0 < offset - start < text.size and not text.is_boundary(offset - start) {
      fail :splits_character(offset)
    }
  }
}

// Describes the session to the editor. Any selection has to have been recorded already.
fn Session.update(self, take edits: List<Edit>, selection: Range?) -> Update {
  proved require selection is none or selection == @selection
  claim result.edits == edits and result.selection == selection and @is_shown_by(result)

  var highlights = List<Highlight>()
  for depth, each in @forms {
    invariant @are_marked(highlights, depth)

    highlights.append(each.highlights(depth, is_suspended: depth < @forms.size - 1))
  }

  Update { edits, selection, highlights, options: @forms.last()?.active_blank()?.options else [] }
}
