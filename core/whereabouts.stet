// Where the user is, and so where their next key or move goes.
//
// Three of a session's fields say that together, along with the last form's active blank.
// - `selection` is the latest one that the editor reported, or was told to make. To report it again
//   is no move, and typing can only carry on at that caret.
// - `typing` is what a key there would carry on. An offset alone can't say, since the edges of
//   literal text, blanks and mirrors may all share it. `place_to_carry_on` turns it into a Place,
//   and any key that it has none for is placed by its range.
// - `bookmark` is where the user was before an edit elsewhere, such as a spelling fix. That edit
//   takes the selection, the typing and the active blank with it, as any other does. If the editor
//   then reports that its own selection has stayed behind, the bookmark puts them back.
//
// Each call that changes anything drops the typing and the bookmark, and then starts those that it
// leaves. A form's `written` isn't where the user is. It's only read here to start a rewording, at
// the end of an edit's text or of a template that has finished.
part of snippet

type Typing =
  // The next key carries nothing on.
  | afresh
  // It goes in this cell of the last form's literal text.
  | rewording(Size)
  // It goes in the active blank's mirror at the caret.
  | in_mirror

// Where the user is, just before an edit that doesn't touch their selection.
type Spot { selection: Range, typing: Typing, depth: Size, active: Int, has_active_blank: Bool }

// What's kept of that spot once the edit has been made.
type Bookmark {
  // Where the selection may stand now.
  selections: List<Range>,
  // The last form's position in the tab order.
  active: Int,
  typing: Typing,
}

// A key at the caret goes where the last one did, if that was a mirror. So it does in the literal
// text, unless two blanks touch there.
fn Session.place_to_carry_on(self, range: Range) -> Place? {
  proved require @is_between_characters(range)
  claim (result is some(place) and place.reworded is not none) == @carries_rewording_on_at(range)
  claim if result is some(place) and place.reworded is some(cell) { @typing == :rewording(cell) }
  claim if result is some(place) {
    @forms.size > 0 and place.typed == range and @forms[@forms.size - 1].has(place)
  }

  claim if result is some(place) and place.reworded is none {
    @is_in_mirror_at(range) and @reach(range) == @forms.size and @active_at(range) is none
  }

  if @selection != range { return none }
  current = try @forms.last()
  proof fits_if_held(self, @forms.size - 1, range)
  match @typing {
    :afresh => none
    :in_mirror => current.place_in_mirror(range)
    :rewording(_) if current.blanks_touch(range) => none
    :rewording(cell) => Place.in_rewording(cell, range)
  }
}

fn Session.drop_typing_and_bookmark(edit self) {
  @typing = :afresh
  @bookmark = none
}

// A rewording starts if the caret is right after what the last form's literal text has just gained,
// whether from an edit or from a template that's now finished.
fn Session.start_rewording_if_due(edit self) {
  proved require @typing == :afresh
  claim self == Session { ..old self, typing: @typing }
  claim @rewords_if_finished(true)

  caret = @selection else return
  current = @forms.last() else return
  if current.has_blanks() and current.ends_literal_text(caret) {
    @typing = :rewording(current.written_cell())
  }
}

// Returns none if the edit touches the selection or is ignored, or the session is idle.
fn Session.spot_apart_from(self, change: Edit) -> Spot? {
  current = try @forms.last()
  selection = try @selection
  if is_empty_edit(change.range, change.text) { return none }
  if change.range.start <= selection.end and selection.start <= change.range.end { return none }
  Spot {
    selection,
    typing: @typing,
    depth: @forms.size,
    active: current.active,
    has_active_blank: current.has_blank(current.active),
  }
}

// There's nowhere to return to if the edit finished the spot's template or removed its blank.
fn Session.leave_bookmark(edit self, spot: Spot, change: Edit, follow_ups: [Edit]) {
  current = @forms.last() else return
  if @forms.size != spot.depth or current.has_blank(spot.active) != spot.has_active_blank { return }
  selections = selections_after(spot.selection, change, follow_ups)
  @bookmark = Bookmark { selections, active: spot.active, typing: spot.typing }
}

// A rewording only carries on if the selection is still in the cell that was being reworded.
fn Session.return_to(edit self, bookmark: Bookmark, selection: Range) {
  proved require @typing == :afresh
  claim @has_returned(old self, bookmark) and @selection == selection and @bookmark == old @bookmark

  @selection = selection
  edit current = @forms.last() else return
  current.return_to(bookmark.active)
  if bookmark.typing is :rewording(cell) {
    if not (current.has_blanks() and current.can_reword(cell, selection)) { return }
  }

  @typing = bookmark.typing
}
