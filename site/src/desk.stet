// The secretariat's desk: the source, its history, and all that follows from it.
import json { Json }
import storage
import extra/undo
import ./disputes { ranked }
import ./draft { Branch }
import ./excerpts { excerpts_in }
import ./hyphens
import ./parser
import ./standing

pub const sample: Str = embed "sample.txt"

data Saved { source: Text }
Saved is Json

var history = undo.History<Text>.new(max_steps: 200)

// Undo mustn't erase what was typed in another tab.
live saved = storage.slot(
  "draft",
  Saved { source: sample },
  area: :unsent,
  on.outside_change: forget_history(),
)

pub live source = @saved.value.source
pub live draft = parser.parse(@source)

// The source as the editor has it.
pub live shown = @draft.tokens.map(hyphens.as_shown).join("")

// A view that reads this, and not the whole draft, isn't drawn again at each key.
pub live room = @draft.delegations

pub live standings = standing.standings(@draft)
pub live disputes = ranked(@draft)
live short_forms = excerpts_in(@draft)
pub live can_undo = @history.can_undo()
pub live can_redo = @history.can_redo()

pub fn excerpt(branch: Branch) -> Text { @short_forms.get(branch) else "(no text)" }

fn forget_history() {
  keep_typing.stop()
  @history.clear()
}

// Keys that are pressed while this runs are undone together.
action keep_typing() {
  restart if running

  await sleep(1s)
}

pub fn type_source(typed: Str) {
  text = hyphens.retyped(@source, @shown, typed)
  if not keep_typing.running { @history.record(@source) }
  keep_typing()
  @saved.set(Saved { source: text })
}

// Makes a change that's undone by itself.
pub fn rewrite(text: Str) {
  if text == @source { return }
  keep_typing.stop()
  @history.record(@source)
  @saved.set(Saved { source: text })
}

pub type Direction = back | forward

pub fn step(direction: Direction) {
  keep_typing.stop()
  var text = @source
  match direction {
    :back => @history.undo(edit text)
    :forward => @history.redo(edit text)
  }

  @saved.set(Saved { source: text })
}
