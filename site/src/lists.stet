// The lettered and Roman lists that a reader would have if their removed wording were put back.
import ./characters { has_words }
import ./decisions { Decision }
import ./draft { Draft }
import ./endings { Ending, has_other_words, typed_ending }
import ./outline { Outline, outline_of }
import ./provisions { Level, Provision }
import ./reading { is_reached }

// These are the provisions that an item begins and ends in.
pub data Item { first: Int, last: Int }

// A provision's wording, with and without what the reading removes. It `is_cut_short` if more than
// a conjunction's rivals has been removed from after its last word.
data Wording { whole: Text = "", kept: Text = "", is_cut_short: Bool = false }

pub type Lists { outline: Outline, wordings: List<Wording> }

pub fn Lists.new(draft: Draft, decided: [Decision]) -> Lists {
  restored = with_removals_undone(draft, decided)
  outline = outline_of(draft.provisions, at => is_reached(draft.provisions[at].within, restored))
  var wordings = List.filled(draft.provisions.size, Wording {})
  for token in draft.tokens {
    if not token.is_wording() or not is_reached(token.within, restored) { continue }
    edit wording = wordings[outline.provision_at(token, draft)]

    // A reference keeps its angle brackets here, so that nothing inside it is part of an ending.
    wording.whole.add(token.text)
    if is_reached(token.within, decided) {
      wording.kept.add(token.text)
      if has_words(token.text) { wording.is_cut_short = false }
      continue
    }

    if has_other_words(token.text) { wording.is_cut_short = true }

    // In "[lines;] and", the word still comes after a semicolon.
    if token.text.ends_with(";") or token.text.ends_with(",") {
      wording.kept.push(token.text[token.text.size - 1])
    }
  }

  Lists { outline, wordings }
}

// A bracket that gives the reading no wording gives its first alternative that has some.
fn with_removals_undone(draft: Draft, decided: [Decision]) -> List<Decision> {
  var restored = List.filled(decided.size, Decision.drops)
  for token in draft.tokens {
    if token.kind is :tag(_) { continue }
    branch = token.within.last() else continue
    taken = Decision.takes(branch.alternative)
    if restored[branch.bracket] == :drops or decided[branch.bracket] == taken {
      restored[branch.bracket] = taken
    }
  }

  restored
}

// Wording after a "]" is typed in the last alternative's provision, which may have lost to a rival.
pub fn Lists.line_of(self, provision: Int) -> Int {
  @outline.place_of[..provision + 1].find_last_where(it => it is not none) else 0
}

// How a provision ends. A conjunction is only given if it follows a semicolon or a comma.
pub fn Lists.ending(self, provision: Int) -> Ending {
  (whole, kept) = (typed_ending(@wordings[provision].whole), @kept_ending(provision))
  if kept.word is not none or whole.punctuation == :absent { kept } else { if_joining(whole) }
}

// The same, by only the words that the reading has. The "or" of "lines, or [hooks]" ends nothing.
pub fn Lists.kept_ending(self, provision: Int) -> Ending {
  wording = @wordings[provision]
  ending = typed_ending(wording.kept)
  if ending.word is not none and wording.is_cut_short { Ending {} } else { if_joining(ending) }
}

fn if_joining(ending: Ending) -> Ending {
  if ending.word is none or ending.punctuation.parts_items() { ending } else { Ending {} }
}

// Whether it's an unnumbered paragraph that can't be the end of an item, such as a note.
pub fn Lists.is_aside(self, provision: Int) -> Bool {
  @outline.places[@outline.place(provision)].level == :passage
    and not @ending(provision).punctuation.parts_items()
    and typed_ending(" {@wordings[provision].whole}").word is none
}

pub fn Lists.letter_above(self, item: Item) -> Int? {
  parent = @outline.places[@outline.places[@outline.place(item.first)].parent]
  if parent.level == :letter { parent.provisions[0] } else { none }
}

// The lists of one level. With no rivals in the outline, each place has one provision.
pub fn Lists.at_level(self, level: Level, draft: Draft) -> List<List<Item>> {
  var found = List<List<Item>>()
  for at, place in @outline.places {
    if place.level != level { continue }
    item = Item { first: place.provisions[0], last: @end_of_last_item(at, draft) }
    if place.position == 1 {
      found.push([item])
      continue
    }

    edit items = found[found.size - 1]
    var end = @line_of(item.first - 1)
    while @is_aside(end) { end = @line_of(end - 1) }
    items[items.size - 1].last = end
    items.push(item)
  }

  found
}

// With no next item to go by, this has to tell a list under the item from what comes after it.
fn Lists.end_of_last_item(self, item: Int, draft: Draft) -> Int {
  var end = @outline.places[item].provisions[0]
  for place in @outline.places[item + 1..] {
    at = place.provisions[0]
    if place.level.depth <= @outline.places[item].level.depth { break }
    if not draft.provisions[at].restarts.is_empty() { break }
    runs_on = end == @line_of(at - 1) and not @ending(end).punctuation.is_stop()
    if place.level == :roman or (place.level == :point and runs_on) { end = at }
  }

  end
}
