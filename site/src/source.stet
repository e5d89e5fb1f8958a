// The source editor. It's a textarea with clear text, over a colored copy that wraps the same way.
import browser
import icons { Icon }
import scan
import widgets/toasts
import ./desk
import ./edits
import ./hyphens
import ./notation { Notation }
import ./positions { Positions }
import ./selection
import ./draft { Draft, Kind }

pub view Source() {
  <section class="pane" aria-label="Editor">
    <header>
      <h2>"Source"</h2>
      <button
        class="small ghost"
        disabled={not desk.draft.problems.is_empty()}
        on.click={bracket_selection()}
      >
        <Icon name={icons.brackets}/>
        "Bracket selection"
      </button>
      <button
        class="small ghost icon"
        aria-label="Undo"
        data-tip="Undo"
        disabled={not desk.can_undo}
        on.click={selection.retrace(:back)}
      >
        <Icon name={icons.undo_2}/>
      </button>
      <button
        class="small ghost icon"
        aria-label="Redo"
        data-tip="Redo"
        disabled={not desk.can_redo}
        on.click={selection.retrace(:forward)}
      >
        <Icon name={icons.redo_2}/>
      </button>
    </header>
    <div class="pane-body"><Editor/></div>
    <div class="dock">
      if not desk.draft.problems.is_empty() {
        <Problems/>
      } else if selection.bracket is some(bracket) {
        <Positions key={bracket} bracket={bracket}/>
      } else {
        <Notation/>
      }
    </div>
  </section>
}

fn bracket_selection() {
  if edits.with_bracket(desk.source, selection.selected_span() else return) is some(change) {
    selection.apply(change)
  } else {
    toasts.show("Select wording that doesn't cut across a bracket, a tag or a reference.")
  }
}

// How a token is drawn. It has no position, so typing doesn't change those after the caret.
data Ink { kind: Kind, text: Text, bracket: Int?, is_wrong: Bool }

fn inks_of(draft: Draft) -> List<Ink> {
  draft.tokens.map(token => Ink {
    kind: token.kind,
    text: hyphens.as_shown(token),
    bracket: token.delimited_bracket() else token.within.last()?.bracket,
    is_wrong: draft.problems.any(problem => token.span().has(problem.span.start)),
  })
}

view Editor() {
  live inks = inks_of(desk.draft)

  <div class="editor">
    <pre aria-hidden="true">
      for at, ink in @inks key at { <Colored at={at} ink={ink}/> }
      // Without this, an empty last line would have no height.
      " "
    </pre>
    <textarea
      id="source"
      aria-label="Source"
      spellcheck="false"
      autocapitalize="off"
      value={desk.shown}
      on.input={selection.take_typing()}
      on.copy={selection.copy_selected(browser.event_of(event.handle))}
      on.cut={selection.copy_selected(browser.event_of(event.handle), cuts: true)}
      on.keyup={selection.follow_caret()}
      on.mount={selection.watch_caret()}
    ></textarea>
  </div>
}

view Colored(at: Int, ink: Ink) {
  standing = if ink.bracket is some(bracket) { desk.standings.get(bracket) } else { none }

  <span
    id="token-{at}"
    class="as-{ink.kind.name} is-{standing?.name else "plain"}"
    class.selected={ink.bracket is some(bracket) and selection.covers(bracket)}
    class.wrong={ink.is_wrong}
  >
    if ink.kind is :tag(_) {
      for place, entry in ink.text.split_inclusive(' ') key place {
        <span class.against={entry.contains(hyphens.unbreaking)}>{entry}</span>
      }
    } else {
      "{ink.text}"
    }
  </span>
}

view Problems() {
  <h3 class="danger">"{desk.draft.problems.size.with_noun("mistake", "mistakes")} to mend"</h3>
  <ul class="problems" aria-label="Mistakes">
    for at, problem in desk.draft.problems key at {
      <li>
        <button class="plain" on.click={selection.select(problem.span)}>
          "Line {scan.position(desk.source, problem.span.start).line}: {problem.message}"
        </button>
      </li>
    }
  </ul>
}
