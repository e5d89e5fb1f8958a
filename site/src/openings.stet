// Keeps a lettered list apart from the one before it, when a reading removes its clause's opening.
import ./characters { has_words }
import ./decisions { Decision }
import ./draft { Draft, are_rivals }
import ./layout
import ./presence { Presence }
import ./prose { Paragraph, Run }
import ./provisions { Level, Provision }
import ./reading { is_reached }

// The provisions of a clause, and of the "(a)" that its list is typed from.
pub data Opening { clause: Int, first: Int }

// `item` is the first that's left of the list. It `is_marked` unless something else parts the two.
pub data LostOpening { opening: Opening, item: Int, is_marked: Bool }

// Any other clause keeps its number for as long as it has an item.
pub fn bracketed_openings(draft: Draft) -> List<Opening> {
  var found = List<Opening>()
  for first, item in draft.provisions {
    if item.level != :letter or item.number != "a" { continue }
    clause = clause_opening(draft.provisions[..first], item) else continue
    if not draft.provisions[clause].within.is_empty() { found.push(Opening { clause, first }) }
  }

  found
}

// The clause among `earlier` in which `item` can come first.
fn clause_opening(earlier: [Provision], item: Provision) -> Int? {
  at = try earlier.find_last_where(it => ends_lists(it) and not are_rivals(it.within, item.within))
  is_first = earlier[at + 1..].all(it => {
    it.level is :point | :passage
      or are_rivals(it.within, item.within)
      or are_rivals(it.within, earlier[at].within)
  })

  if is_first and earlier[at].level is :clause | :dotted_clause { at } else { none }
}

fn ends_lists(provision: Provision) -> Bool { provision.level.depth < Level.letter.depth }

// The openings that a reading has lost from between two lists.
pub fn lost_openings(
  openings: [Opening],
  paragraphs: [Paragraph],
  presences: [Presence],
  draft: Draft,
  decided: [Decision],
) -> List<LostOpening> {
  clauses = Map.of(openings, it => (it.first, it.clause))
  var worded = Set<Int>()
  for paragraph in paragraphs {
    for run in paragraph.runs {
      if has_words(run.text) { worded.add(run.provision) }
    }
  }

  // Those that wait for an item to be left, each with whether a line is left in its place.
  var waiting = List<(Opening, Bool)>(), lost = List<LostOpening>()

  // The last line that's left and isn't an item, and whether it stands for the latest opening.
  var last_line = 0, has_line = true
  var last_item = 0, follows_list = false
  for at, provision in draft.provisions {
    if follows_list and clauses.get(at) is some(clause) and presences[clause] == :removed {
      // An undecided rival of this "(a)" may have begun the list already.
      has_begun = last_item > clause and not are_apart(draft, last_item, clause)
      if not has_begun { waiting.push((Opening { clause, first: at }, has_line)) }
    }

    if presences[at] == :removed {
      if ends_lists(provision) { has_line = worded.has(at) or are_apart(draft, last_line, at) }

      // A list that has lost all its items still has the words that led in to it.
      if provision.level == :letter and has_line { follows_list = true }
    } else if provision.level is :letter | :roman {
      own = waiting.last_where(((it, _)) => {
        not are_apart(draft, it.clause, at) and not are_apart(draft, it.first, at)
      })

      if own is some((opening, is_replaced)) {
        // An undecided bracket's mark may stand for the opening and the item alike.
        around = provision.within.common_prefix(draft.provisions[opening.clause].within)
        is_marked = not is_replaced and is_reached(around, decided)
        lost.push(LostOpening { opening, item: at, is_marked })
      }

      waiting.clear()
      last_item = at
      if provision.level == :letter { follows_list = true }
    } else {
      (last_line, has_line) = (at, true)
      if ends_lists(provision) { (waiting, follows_list) = ([], false) }
    }
  }

  lost
}

fn are_apart(draft: Draft, one: Int, other: Int) -> Bool {
  are_rivals(draft.provisions[one].within, draft.provisions[other].within)
}

// Gives each of these openings a line, just before its list.
pub fn with_marks(paragraphs: [Paragraph], openings: [Opening], draft: Draft) -> List<Paragraph> {
  claim layout.adds_only_openings(result, paragraphs)

  var marked = List<Paragraph>(), next = 0
  for at in 0..=paragraphs.size {
    invariant layout.adds_only_openings(marked, paragraphs[..min(at, paragraphs.size)])

    while openings.get(next) is some(opening)
        and (at == paragraphs.size or is_past(paragraphs[at], opening, draft)) {
      invariant layout.adds_only_openings(marked, paragraphs[..at])

      bracket = draft.provisions[opening.clause].within.last()?.bracket
      marked.push(Paragraph {
        runs: [Run { role: :lost_opening, text: "[opening removed]", bracket }],
      })

      next += 1
    }

    if at < paragraphs.size { marked.push(paragraphs[at]) }
  }

  marked
}

// Whether a paragraph comes from the opening's "(a)", or from later in the source.
fn is_past(paragraph: Paragraph, opening: Opening, draft: Draft) -> Bool {
  run = paragraph.runs.first() else return false
  if run.role == :undecided and run.bracket is some(bracket) {
    return draft.brackets[bracket].span.end > draft.provisions[opening.first].start
  }

  run.provision >= opening.first
}
