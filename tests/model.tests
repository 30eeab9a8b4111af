// A slow, plain session, written from the rules in README.md and NOTES.md. It keeps the whole
// document as a list of bytes with brackets among them, and searches that for everything.
import snippet { Edit, Highlight, Part, Range, State, Style }
import ./editor { marked }

type Kind = template | blank | mirror | styled | exit

data Field {
  id: Int,
  depth: Int,
  kind: Kind,
  number: Int = 0,
  options: List<Text> = [],
  style: Style? = none,
}

// The model has five ways to say where the user is, since the rules tell them apart.
// - `selection` is what the editor shows.
// - `known_selection` is what the session last gave or heard of. The two only differ after an edit
//   that's ignored, and it's this one that a move has to differ from.
// - A `caret` token marks where a rewording carries on. Its place among the brackets says which
//   side of an empty field it's on. At other times there's none, except while an edit is being
//   made.
// - An `old_caret` token is that one after a fix elsewhere. It moves with the text until the next
//   call, and is the caret again if that call reports it.
// - `mirror_caret` is where typing carries on in a mirror. It's an offset, since the tokens in a
//   mirror are replaced at every change.
type Token = byte(u8) | open(Field) | close(Int) | caret | old_caret

// How things stood before a fix, which is any edit away from the selection, and where that
// selection may be now.
pub data BeforeFix { active: List<Int>, was_in_mirror: Bool, selections: List<Range> }

// A field, with the positions of its two brackets and its range in the document.
data Found { field: Field, open: Int, close: Int, range: Range }

// The field that takes an edit, the range there, and the mirror that it was typed in.
data Target { owner: Found, range: Range, via: Found? = none }

pub type Model {
  tokens: List<Token>,
  // The active number of each running template, outermost first.
  active: List<Int> = [],
  ids_used: Int = 0,
  pub readonly selection: Range = Range { start: 0, end: 0 },
  known_selection: Range? = none,
  mirror_caret: Range? = none,
  pub readonly before_fix: BeforeFix? = none,
}

pub fn Model.new(document: Str) -> Model { Model { tokens: tokens_of(document.bytes) } }

pub fn Model.document(self) -> List<u8> { bytes_of(@tokens) }

pub fn Model.highlights(self) -> List<Highlight> {
  shown = @fields().filter(each => each.field.kind is :blank | :mirror | :styled)
  shown.sorted_by(each => each.field.depth).map(each => {
    Field { depth, number, kind, style, .. } = each.field
    var state: State = if number == @active[depth] { :active } else { :waiting }
    if depth < @top() { state = :suspended }
    Highlight { range: each.range, depth, number, is_mirror: kind != :blank, state, style }
  })
}

pub fn Model.options(self) -> List<Text> { @active_blank(@top())?.field.options else [] }

// The changes are the edit and its follow-ups, which are what an editor's own selection goes by.
pub fn Model.replace(edit self, range: Range, text: Str, changes: [Edit]) {
  before = copy self
  @take_in(range, text)
  if range.is_empty() and text.is_empty() { return }
  known = before.known_selection else return
  if range.start <= known.end and known.start <= range.end or @top() != before.top() { return }
  if before.active_blank(@top()) is some(was) {
    if not @fields().any(each => each.field == was.field) { return }
  }

  @before_fix = BeforeFix {
    active: before.active,
    was_in_mirror: before.mirror_caret is not none,
    selections: [marked(known, changes, false), marked(known, changes, true)],
  }
}

fn Model.take_in(edit self, range: Range, text: Str) {
  @selection = Range { start: range.start + text.size, end: range.start + text.size }
  if range.start == range.end and text.is_empty() { return }
  if @is_carried_on_at(range) { return @carry_on(tokens_of(text.bytes)) }

  carries_on_in_mirror = @mirror_caret == range
  @tokens.retain(token => token is not :old_caret)
  if @tokens.find(:caret) is some(at) { @tokens[at] = :old_caret }
  @mirror_caret = none
  @before_fix = none
  found = @target(range, carries_on_in_mirror)
  owner = found?.owner.field
  @splice(found, range, tokens_of(text.bytes) + [Token.caret])
  var caret = @caret()?.start else panic("the caret was lost")
  if found?.via?.field.id is some(id) {
    mirror = @fields().first_where(each => each.field.id == id) else panic("the mirror was lost")
    shown_at = caret + mirror.range.start - @source(mirror).range.start

    // The caret stays in the mirror, if the next key there would go to the same spot in the blank.
    next_key = @target(Range.at(shown_at), carries_on_in_mirror: true)
    if next_key?.range.start == caret { caret = shown_at }
  }

  @set_selection(Range.at(caret))
  if owner?.kind != :template or @of_kind(:blank, @top()).is_empty() {
    @tokens.retain(token => token is not :caret)
  }

  @finish_from(@active.size)
  if found?.via is not none { @mirror_caret = @selection }
}

pub fn Model.insert(edit self, parts: [Part], range: Range) {
  if @is_carried_on_at(range) {
    @carry_on(@template(parts, @active.size))
  } else {
    carries_on_in_mirror = @mirror_caret == range
    @stop_typing()
    found = @target(range, carries_on_in_mirror)
    depth = if found is some(target) { target.owner.field.depth + 1 } else { 0 }
    @splice(found, range, @template(parts, depth))
  }

  @active.push(0)
  @next()
}

fn Model.template(edit self, parts: [Part], depth: Int) -> List<Token> {
  var tokens = List<Token>()
  @lay_out(Field { id: 0, depth, kind: :template }, parts, edit tokens)
  tokens
}

pub fn Model.select(edit self, range: Range) {
  from = @known_selection
  @set_selection(range)
  if range == from { return }
  if @before_fix is some(before) and before.selections.has(range) { return @return_to(before) }
  @stop_typing()
  var owner = @target(range)?.owner else return
  is_inside_active = @active_blank(owner.field.depth) is some(active)
    and within(range, active.range)
    and from is some(origin)
    and within(origin, active.range)
  if not is_inside_active and @preferred(range, owner.field.depth) is some(empty) {
    if not nested(empty, owner) { owner = empty }
  }

  if owner.field.kind != :blank { return }
  @finish_from(owner.field.depth + 1)
  @enter(owner.field)
}

fn Model.return_to(edit self, take before: BeforeFix) {
  @tokens.retain(token => token is not :caret)
  if @tokens.find(:old_caret) is some(at) { @tokens[at] = :caret }
  if @caret() != @selection { @stop_typing() }
  @active = before.active
  @mirror_caret = if before.was_in_mirror { @selection } else { none }
  @before_fix = none
}

pub fn Model.next(edit self) {
  @stop_typing()
  if @active.is_empty() { return }
  higher = @of_kind(:blank, @top()).filter(each => each.field.number > @active[@top()])
  if higher.min_by(each => each.field.number) is some(blank) { return @select_blank(blank) }
  end = @of_kind(:template, @top())[0].range.end
  @set_selection(@of_kind(:exit, @top()).first()?.range else Range.at(end))
  @finish_from(@top())
}

pub fn Model.previous(edit self) {
  @stop_typing()
  lower = @of_kind(:blank, @top()).filter(each => each.field.number < @active[@top()])
  if lower.max_by(each => each.field.number) is some(blank) { @select_blank(blank) }
}

pub fn Model.choose(edit self, index: Int) {
  @stop_typing()
  blank = @active_blank(@top()) else panic("no choice is active")
  selection = @selection
  @take_in(blank.range, blank.field.options[index])
  if blank.range.start == blank.range.end and blank.field.options[index].is_empty() {
    @selection = selection
  }
}

pub fn Model.cancel(edit self) {
  @stop_typing()
  @end_from(0)
}

fn Model.caret(self) -> Range? { Range.at(bytes_of(@tokens[..try @tokens.find(:caret)]).size) }

fn Model.stop_typing(edit self) {
  @tokens.retain(token => token is not :caret | :old_caret)
  @mirror_caret = none
  @before_fix = none
}

fn Model.is_carried_on_at(self, range: Range) -> Bool {
  @caret() == range and not @blanks_touch(range)
}

fn Model.carry_on(edit self, added: [Token]) {
  @tokens.retain(token => token is not :old_caret)
  @before_fix = none
  at = @tokens.find(:caret) else panic("there's no rewording")
  @tokens = @tokens[..at] + added + @tokens[at..]
  @refresh_mirrors()
  @set_selection(@caret() else panic("the caret was lost"))
}

fn Model.blanks_touch(self, caret: Range) -> Bool {
  there = @of_kind(:blank, @top()).filter(blank => within(caret, blank.range))
  there.any(left => there.any(right => left.close < right.open))
}

// The innermost template that has a place for a range gets it.
fn Model.target(self, range: Range, carries_on_in_mirror: Bool = false) -> Target? {
  for depth in reverse 0..@active.size {
    if @target_in(depth, range, carries_on_in_mirror) is some(target) { return target }
  }

  none
}

// The first of these that holds all of a range gets it: the active blank, an empty blank, a mirror
// that shows the active blank there, the innermost other blank, another mirror, the literal text.
fn Model.target_in(self, depth: Int, range: Range, carries_on_in_mirror: Bool) -> Target? {
  blanks = @of_kind(:blank, depth)
  if @active_blank(depth) is some(active) and within(range, active.range) {
    return deepest(Target { owner: active, range }, blanks)
  }

  // The one exception to that order: typing that carries on in a mirror passes an empty blank by.
  shows_active = @via_mirror_of_active(depth, range)
  keeps_to_mirror = carries_on_in_mirror and shows_active is not none
  if not keeps_to_mirror and @preferred(range, depth) is some(owner) {
    return Target { owner, range }
  }

  if shows_active is some(target) { return deepest(target, blanks) }

  holders = blanks.filter(blank => within(range, blank.range))
  if holders.min_by(blank => blank.close) is some(owner) { return Target { owner, range } }
  if @via_mirrors(depth, range).first() is some(target) { return deepest(target, blanks) }
  whole = @of_kind(:template, depth)[0]
  if inside(range, whole.range) { Target { owner: whole, range } } else { none }
}

// Where each mirror that holds a range would pass it on to. One in a default passes nothing on.
fn Model.via_mirrors(self, depth: Int, range: Range) -> List<Target> {
  blanks = @of_kind(:blank, depth)
  @of_kind(:mirror, depth)
    .filter(mirror => within(range, mirror.range) and not blanks.any(b => nested(mirror, b)))
    .map(mirror => {
      owner = @source(mirror)
      shift = owner.range.start - mirror.range.start
      Target {
        owner,
        range: Range { start: range.start + shift, end: range.end + shift },
        via: mirror,
      }
    })
}

fn Model.via_mirror_of_active(self, depth: Int, range: Range) -> Target? {
  active = try @active_blank(depth)
  for target in @via_mirrors(depth, range) {
    is_shown = target.owner == active or nested(active, target.owner)
    if is_shown and within(target.range, active.range) { return Target { ..target, owner: active } }
  }

  none
}

// The empty blank to take, if there's one at this caret that touches another blank or a mirror.
fn Model.preferred(self, caret: Range, depth: Int) -> Found? {
  there = @fields().filter(each => each.field.depth == depth and within(caret, each.range))
  empty = there.filter(each => each.field.kind == :blank and each.range.start == each.range.end)
  is_touched = empty.any(blank => there.any(other => {
    other.field.kind is :blank | :mirror and (other.close < blank.open or blank.close < other.open)
  }))

  if not is_touched { return none }
  var found = empty[0]
  while empty.first_where(each => nested(each, found)) is some(inner) { found = inner }
  found
}

fn deepest(target: Target, blanks: [Found]) -> Target {
  if target.range == target.owner.range { return target }
  owner = blanks.first_where(b => nested(b, target.owner) and inside(target.range, b.range))
    else return target
  deepest(Target { ..target, owner }, blanks)
}

fn Model.splice(edit self, found: Target?, typed: Range, inserted: [Token]) {
  range = found?.range else typed
  if found is some(target) {
    @enter(target.owner.field)
    @remove_overwritten(target.owner.field.id, range)
  } else {
    @end_from(0)
  }

  // Text that's added inside a styled copy unlinks it, even if it's a nested template's.
  if not bytes_of(inserted).is_empty() { @remove_brackets(@styled_around(range)) }
  split = @styled_around(range).first_where(each => each.field.depth == found?.owner.field.depth)

  var kept = List<Token>(), offset = 0, around = List<Int>(), is_placed = false
  for token in @tokens + [Token.byte(0)] {
    // A bracket that's in front of the replaced text stays in front of the new text.
    is_in_front = token is not :byte(_) and offset == range.start and offset < range.end
    is_reached = offset >= range.start and not is_in_front
    is_in_owner = around.last() == (split?.field.id else found?.owner.field.id)
    if not is_placed and is_reached and is_in_owner {
      kept.extend(inserted)
      is_placed = true
    }

    if token is not :byte(_) or not (range.start <= offset < range.end) { kept.push(token) }
    match token {
      :byte(_) => offset += 1
      :open(field) => around.push(field.id)
      :close(_) => _ = around.pop()
      :caret | :old_caret => {}
    }
  }

  _ = kept.pop()
  @tokens = kept
  @refresh_mirrors()
}

fn Model.styled_around(self, range: Range) -> List<Found> {
  @fields().filter(each => each.field.kind == :styled and inside(range, each.range))
}

fn Model.refresh_mirrors(edit self) {
  while @fields().first_where(each => @is_stale(each)) is some(mirror) {
    copied = tokens_of(@wanted_in(mirror))
    @tokens = @tokens[..=mirror.open] + copied + @tokens[mirror.close..]
  }
}

fn Model.remove_overwritten(edit self, owner_id: Int, range: Range) {
  fields = @fields()
  owner = fields.first_where(each => each.field.id == owner_id) else panic("no such owner")
  hit = fields.filter(each => {
    is_cut = range.start < each.range.end and each.range.start < range.end
    is_destroyed = is_cut and match each.field.kind {
      :blank => within(each.range, range)
      :styled => range.start < range.end
      else => true
    }

    nested(each, owner) and (range == owner.range or is_destroyed)
  })

  gone = fields.filter(each => hit.any(outer => each == outer or nested(each, outer)))
  orphans = fields.filter(each => is_copy(each) and gone.has(@source(each)))
  @remove_brackets(gone + orphans)
}

fn Model.lay_out(edit self, field: Field, parts: [Part], edit tokens: List<Token>) {
  @ids_used += 1
  id = @ids_used
  tokens.push(:open(Field { ..field, id }))
  for part in parts {
    blank = Field { id: 0, depth: field.depth, kind: :blank }
    match part {
      :text(text) => tokens.append(tokens_of(text.bytes))
      :blank(number, default) => @lay_out(Field { ..blank, number }, default, edit tokens)
      :choice(number, options) => {
        @lay_out(Field { ..blank, number, options }, [:text(options[0])], edit tokens)
      }
      :mirror(number) => @lay_out(Field { ..blank, kind: :mirror, number }, [], edit tokens)
      :styled(number, style) => {
        @lay_out(Field { ..blank, kind: :styled, number, style }, [], edit tokens)
      }
      :exit => @lay_out(Field { ..blank, kind: :exit }, [], edit tokens)
    }
  }

  tokens.push(:close(id))
}

fn Model.enter(edit self, field: Field) {
  @end_from(field.depth + 1)
  if field.kind == :blank { @active[field.depth] = field.number }
}

fn Model.select_blank(edit self, blank: Found) {
  @enter(blank.field)
  @set_selection(blank.range)
}

fn Model.set_selection(edit self, range: Range) {
  @selection = range
  @known_selection = range
}

fn Model.end_from(edit self, depth: Int) {
  @remove_brackets(@fields().filter(each => each.field.depth >= depth))
  @active.truncate(depth)
}

// Ends these templates, and then those with no blanks. If the outermost of them stood in literal
// text, and the caret is at its end, a rewording starts there.
fn Model.finish_from(edit self, depth: Int) {
  var first = depth
  while first > 0 and @of_kind(:blank, first - 1).is_empty() { first -= 1 }
  finished = @of_kind(:template, first).first() else return
  around = @fields().filter(each => nested(finished, each)).last()
  if around?.field.kind == :template and @selection == Range.at(finished.range.end) {
    @tokens.insert(finished.close, :caret)
  }

  @end_from(first)
}

fn Model.remove_brackets(edit self, fields: [Found]) {
  for at in reverse 0..@tokens.size {
    if fields.any(each => each.open == at or each.close == at) { _ = @tokens.remove(at) }
  }
}

fn Model.fields(self) -> List<Found> {
  var fields = List<Found>(), offset = 0
  for at, token in @tokens {
    if token is :byte(_) { offset += 1 }
    if token is :open(field) {
      fields.push(Found { field, open: at, close: at, range: Range { start: offset, end: offset } })
    }

    if token is :close(id) and edit fields.first_where(each => each.field.id == id) is some(found) {
      found.close = at
      found.range.end = offset
    }
  }

  fields
}

fn Model.top(self) -> Int { @active.size - 1 }

fn Model.of_kind(self, kind: Kind, depth: Int) -> List<Found> {
  @fields().filter(each => each.field.kind == kind and each.field.depth == depth)
}

fn Model.active_blank(self, depth: Int) -> Found? {
  @of_kind(:blank, depth).first_where(each => each.field.number == @active[depth])
}

fn Model.source(self, mirror: Found) -> Found {
  blanks = @of_kind(:blank, mirror.field.depth)
  blanks.first_where(each => each.field.number == mirror.field.number) else panic("no source")
}

fn Model.is_stale(self, found: Found) -> Bool {
  is_copy(found) and @text_of(found) != @wanted_in(found)
}

fn Model.wanted_in(self, found: Found) -> List<u8> {
  text = @text_of(@source(found))
  style = found.field.style else return text
  style.apply(text.utf8_lossy()).into_bytes()
}

fn Model.text_of(self, found: Found) -> List<u8> { bytes_of(@tokens[found.open..found.close]) }

fn is_copy(found: Found) -> Bool { found.field.kind is :mirror | :styled }

fn nested(inner: Found, outer: Found) -> Bool { outer.open < inner.open < outer.close }

fn within(inner: Range, outer: Range) -> Bool {
  outer.start <= inner.start and inner.end <= outer.end
}

// Within, and not just a caret at one edge.
fn inside(inner: Range, outer: Range) -> Bool {
  within(inner, outer) and (inner.start < inner.end or outer.start < inner.start < outer.end)
}

fn tokens_of(bytes: [u8]) -> List<Token> { bytes.map(byte => Token.byte(byte)) }

fn bytes_of(tokens: [Token]) -> List<u8> {
  tokens.filter_map(token => if token is :byte(byte) { some(byte) } else { none })
}
