// The bracket that's being worked on, which is the one around the source's caret.
import browser
import ./desk
import ./workspace
import ./edits { Edit }
import ./draft { Span }

var caret: Int? = none

pub live bracket = if @caret is some(at) {
  desk.draft.brackets.find_last_where(it => it.span.has(at))
} else {
  none
}

// The selected bracket and those inside it are numbered one after another, up to this one.
live last_covered = @bracket.map(outer => {
  outer + desk.draft.brackets.count(inner => inner.within.any(branch => branch.bracket == outer))
})

pub fn covers(inner: Int) -> Bool {
  @bracket is some(first) and @last_covered is some(last) and first <= inner <= last
}

fn field() -> HTMLTextAreaElement? {
  document.get_element_by_id("source")?.as<HTMLTextAreaElement>()
}

// The browser counts in UTF-16 units, and a Span in bytes.
pub fn selected_span() -> Span? {
  editor = try field()
  Span {
    start: String.slice(desk.source, 0, editor.selection_start).size,
    end: String.slice(desk.source, 0, editor.selection_end).size,
  }
}

// A key can make or unmake a tag, whose hyphens are then shown differently. If that were left for
// the next draw, the caret would jump to the end.
pub fn take_typing() {
  editor = field() else return
  desk.type_source(editor.value)
  if editor.value != desk.shown {
    (start, end) = (editor.selection_start, editor.selection_end)
    editor.value = desk.shown
    if editor.selection_start != start { editor.set_selection_range(start, end) }
  }

  follow_caret()
}

// The clipboard gets the source's own hyphens, and not those that the editor shows.
pub fn copy_selected(handled: Event?, cuts: Bool = false) {
  event = handled?.as<ClipboardEvent>() else return
  clipboard = event.clipboard_data else return
  span = selected_span() else return
  if span.start == span.end { return }
  clipboard.set_data("text/plain", desk.source[span.start..span.end])
  event.prevent_default()
  if cuts and field() is some(editor) {
    editor.set_range_text("")
    take_typing()
  }
}

pub fn clear() { @caret = none }

pub fn follow_caret() { @caret = selected_span()?.start }

// The browser also moves the caret when a button rewrites the text, and that isn't followed.
pub fn watch_caret() {
  document.on_selectionchange(_ => {
    if document.active_element?.id == "source" { follow_caret() }
  })
}

// Undoes or redoes a change, and goes to where it was. The browser would leave the caret at the
// end.
pub fn retrace(direction: desk.Direction, is_typing: Bool = false) {
  before = copy desk.source
  desk.step(direction)
  if desk.source == before { return }
  at = edits.end_of_change(before, desk.source)
  if is_typing { select(Span { start: at, end: at }) } else { @caret = at }
}

pub fn select_bracket(bracket: Int) { select(desk.draft.brackets[bracket].span) }

pub fn select_token(token: Int) { select(desk.draft.tokens[token].span()) }

// Keeps a bracket selected while the text inside it changes.
pub fn hold(bracket: Int) { @caret = desk.draft.brackets[bracket].span.start }

pub fn apply(change: Edit) {
  desk.rewrite(change.source)
  select(change.selected)
}

pub action select(span: Span) {
  restart if running

  @caret = span.start
  workspace.show_source()
  await next_draw()
  editor = field() else return
  editor.set_selection_range(units_before(span.start), units_before(span.end))
  editor.focus(prevent_scroll: true)

  // A textarea can't say where a letter is on the screen, but the colored copy under it can.
  if desk.draft.tokens.find_last_where(token => token.start <= span.start) is some(token) {
    document.get_element_by_id("token-{token}")?.scroll_into_view(block: :center)
  }
}

fn units_before(offset: Int) -> Int { desk.source.first_bytes(offset).utf16_size() }

task show_in_preview {
  run while @bracket is not none
  restart on @bracket

  await next_draw()
  document.query_selector(".paper .selected")?.scroll_into_view(block: :nearest)
}
