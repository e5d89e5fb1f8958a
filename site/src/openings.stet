// Keeps a lettered list apart from the one before it, when a reading removes its clause's opening.
import ./characters { has_words }
import ./decisions { Decision }
import ./draft { Draft, are_rivals }
import ./layout
import ./presence { Presence }
import ./prose { Paragraph, Run }
import ./provisions { Level, Provision }
import ./reading { is_reached }

// The provisions of a clause, and of the "(a)" that its list is typed from.
pub data Opening { clause: Int, first: Int }

// `item` is the first that's left of the list. It `needs_notice` unless something else parts the
// two.
pub data LostOpening { opening: Opening, item: Int, needs_notice: Bool }

// A removed opening, none of whose items has yet been found in the reading. It `is_replaced` if
// some other line is left where it was.
data Pending { opening: Opening, is_replaced: Bool }

// What a reading has had so far, on a walk through the source's provisions.
type Walk {
  lost: List<LostOpening> = [],
  pending: List<Pending> = [],
  // The last item that's left, and the last provision that's left and isn't one.
  last_item: Int = 0,
  last_line: Int = 0,
  // Whether the latest clause or heading has a line in the reading, or another in its place.
  has_line: Bool = true,
  // Whether there's been a lettered list since the last clause or heading that's left.
  follows_list: Bool = false,
}

// Any other clause keeps its number for as long as it has an item.
pub fn bracketed_openings(draft: Draft) -> List<Opening> {
  var found = List<Opening>()
  for first, item in draft.provisions {
    if item.level != :letter or item.number != "a" { continue }
    clause = clause_opening(draft.provisions[..first], item) else continue
    if not draft.provisions[clause].within.is_empty() { found.push(Opening { clause, first }) }
  }

  found
}

// The clause among `earlier` in which `item` can come first.
fn clause_opening(earlier: [Provision], item: Provision) -> Int? {
  at = try earlier.find_last_where(it => ends_lists(it) and not are_rivals(it.within, item.within))
  is_first = earlier[at + 1..].all(it => {
    it.level is :point | :passage
      or are_rivals(it.within, item.within)
      or are_rivals(it.within, earlier[at].within)
  })

  if is_first and earlier[at].level is :clause | :dotted_clause { at } else { none }
}

fn ends_lists(provision: Provision) -> Bool { provision.level.depth < Level.letter.depth }

// The openings that a reading has lost from between two lists.
pub fn lost_openings(
  openings: [Opening],
  paragraphs: [Paragraph],
  presences: [Presence],
  draft: Draft,
  decided: [Decision],
) -> List<LostOpening> {
  by_first_item = Map.of(openings, it => (it.first, it))
  worded = removed_but_worded(paragraphs, presences)
  var walk = Walk {}
  for at, provision in draft.provisions {
    if by_first_item.get(at) is some(opening) and presences[opening.clause] == :removed {
      walk.miss_opening(opening, draft)
    }

    if presences[at] == :removed {
      walk.pass_removed(at, worded.has(at), draft)
    } else if provision.level is :letter | :roman {
      walk.pass_item(at, draft, decided)
    } else {
      walk.pass_line(at, draft)
    }
  }

  walk.lost
}

// The provisions that have lost their numbers, but not all their words.
fn removed_but_worded(paragraphs: [Paragraph], presences: [Presence]) -> Set<Int> {
  var worded = Set<Int>()
  for paragraph in paragraphs {
    for run in paragraph.runs {
      if presences[run.provision] == :removed and has_words(run.text) { worded.add(run.provision) }
    }
  }

  worded
}

// The walk has reached the "(a)" of a clause that's been removed.
fn Walk.miss_opening(edit self, opening: Opening, draft: Draft) {
  if not @follows_list { return }

  // An undecided rival of this "(a)" may have begun the list already.
  has_begun = @last_item > opening.clause and can_meet(draft, @last_item, opening.clause)
  if not has_begun { @pending.push(Pending { opening, is_replaced: @has_line }) }
}

fn Walk.pass_removed(edit self, at: Int, has_words_left: Bool, draft: Draft) {
  provision = draft.provisions[at]
  if ends_lists(provision) {
    @has_line = has_words_left or not can_meet(draft, @last_line, at)
  }

  // A list that has lost all its items still has the words that led in to it.
  if provision.level == :letter and @has_line { @follows_list = true }
}

fn Walk.pass_item(edit self, at: Int, draft: Draft, decided: [Decision]) {
  item = draft.provisions[at]
  own = @pending.last_where(it => {
    can_meet(draft, it.opening.clause, at) and can_meet(draft, it.opening.first, at)
  })

  if own is some(found) {
    // An undecided bracket's mark may stand for the opening and the item alike.
    around = item.within.common_prefix(draft.provisions[found.opening.clause].within)
    needs_notice = not found.is_replaced and is_reached(around, decided)
    @lost.push(LostOpening { opening: found.opening, item: at, needs_notice })
  }

  @pending.clear()
  @last_item = at
  if item.level == :letter { @follows_list = true }
}

fn Walk.pass_line(edit self, at: Int, draft: Draft) {
  @last_line = at
  @has_line = true
  if ends_lists(draft.provisions[at]) {
    @pending.clear()
    @follows_list = false
  }
}

// Whether one reading could have both of these provisions, as it can't if they're rivals.
fn can_meet(draft: Draft, one: Int, other: Int) -> Bool {
  not are_rivals(draft.provisions[one].within, draft.provisions[other].within)
}

// The provisions, with the count of items starting again at each list that has lost its opening.
pub fn with_restarts(take provisions: List<Provision>, lost: [LostOpening]) -> List<Provision> {
  for opening in lost { provisions[opening.item].restarts = [:letter, :roman] }
  provisions
}

// Puts an "[opening removed]" just before the list of each of these openings.
pub fn with_notices(paragraphs: [Paragraph], openings: [Opening], draft: Draft) -> List<Paragraph> {
  claim layout.adds_only_openings(result, paragraphs)

  var parted = List<Paragraph>(), next = 0
  for at in 0..=paragraphs.size {
    invariant layout.adds_only_openings(parted, paragraphs[..min(at, paragraphs.size)])

    while openings.get(next) is some(opening)
        and (at == paragraphs.size or is_past(paragraphs[at], opening, draft)) {
      invariant layout.adds_only_openings(parted, paragraphs[..at])

      bracket = draft.provisions[opening.clause].within.last()?.bracket
      parted.push(Paragraph {
        runs: [Run { role: :lost_opening, text: "[opening removed]", bracket }],
      })

      next += 1
    }

    if at < paragraphs.size { parted.push(paragraphs[at]) }
  }

  parted
}

// Whether a paragraph comes from the opening's "(a)", or from later in the source.
fn is_past(paragraph: Paragraph, opening: Opening, draft: Draft) -> Bool {
  run = paragraph.runs.first() else return false
  if run.role == :undecided and run.bracket is some(bracket) {
    return draft.brackets[bracket].span.end > draft.provisions[opening.first].start
  }

  run.provision >= opening.first
}
