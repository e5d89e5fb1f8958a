// Closes up the lists of a reading that have lost items. It plans how each paragraph should end,
// and then rewrites those that have to change. The claims hold whatever the plans are.
import ./decisions { Decision }
import ./draft { Draft }
import ./endings { Ending, Punctuation, ending_of, has_only_conjunction, with_ending }
import ./labels { numbered_by }
import ./layout
import ./lists { Item, Lists }
import ./prose { Paragraph, all_marks, bare_number, marks_in }
import ./provisions { Level }
import ./reading { Reader, decide, is_reached }

// A paragraph's last punctuation, and the paragraph whose conjunction is to come after it. So a
// word can be moved, but never made up.
data Plan { punctuation: Punctuation, word_from: Int? }

// A tidied paragraph. It ends in `provision`, and `is_bare` if it has no word but a conjunction.
data Line { provision: Int, is_bare: Bool, as_tidied: Plan, plan: Plan }

fn Line.is_gone(self) -> Bool { @is_bare and @plan.word_from is none }

type Closer {
  lists: Lists,
  lines: List<Line> = [],
  // By provision, the line that has its number, or else an undecided mark in its place.
  shown_at: Map<Int, Int> = Map(),
  // By provision, the line that has the conjunction which was typed after its semicolon or comma.
  word_at: Map<Int, Int> = Map(),
}

// What a reading has left of a list that has lost an item. Each Int here is a line's position.
data Remains {
  // The item that was typed last, whether or not it's left.
  last_item: Item,
  // The lines with the list's joining word.
  joined: List<Int>,
  // The last item's line, if all that's left of it is the joining word of a list around this one.
  outer_word: Int?,
  // The lines that have nothing but one of those words, and so will go.
  emptied: Set<Int>,
  // The line that each item which is left now ends on.
  ends: List<Int>,
}

data Move { from: Int, to: Int }

// How such a list has to change.
data Repair {
  // The lines that lose the joining word, since they're emptied or now come last.
  misplaced: List<Int>,
  // One of those words goes to the item that's now last but one, unless that has its own.
  move: Move? = none,
  // The line that has to end as the last item did, if that item has gone.
  new_last: Int? = none,
}

pub fn closed_up(paragraphs: [Paragraph], draft: Draft, reader: Reader) -> List<Paragraph> {
  claim all_marks(result) == all_marks(paragraphs)
  claim layout.are_closed_up(result, paragraphs, paragraphs)

  plans = plans_for(paragraphs, draft, reader)
  var kept = List<Paragraph>()
  for at, paragraph in paragraphs {
    invariant all_marks(kept) == all_marks(paragraphs[..at])
    invariant layout.are_closed_up(kept, paragraphs[..at], paragraphs)

    match plans.get(at) {
      none => kept.push(paragraph)
      some(plan) if plan.word_from is not none or not has_only_conjunction(paragraph) =>
        kept.push(as_planned(paragraph, plan, paragraphs))
      some(_) => if paragraph.style == :clause { kept.push(bare_number(paragraph)) }
    }
  }

  kept
}

fn as_planned(paragraph: Paragraph, plan: Plan, paragraphs: [Paragraph]) -> Paragraph {
  claim marks_in(result.runs) == marks_in(paragraph.runs)
  claim layout.is_reended(result, paragraph, paragraphs)

  from = plan.word_from
    else return with_ending(paragraph, Ending { punctuation: plan.punctuation }, none)
  ending = Ending { punctuation: plan.punctuation, word: ending_of(paragraphs[from]).word }
  with_ending(paragraph, ending, paragraphs[from].runs.last()?.bracket)
}

// These are by position, for just the paragraphs that have to change.
fn plans_for(paragraphs: [Paragraph], draft: Draft, reader: Reader) -> Map<Int, Plan> {
  var plans = Map<Int, Plan>()
  if not draft.provisions.any(it => it.level is :letter | :roman) { return plans }
  decided = decide(draft, reader)
  var closer = Closer { lists: Lists(draft, decided) }
  for paragraph in paragraphs { closer.add(paragraph, draft, decided) }

  // A Roman list comes first, since its letter ends where it does.
  for level in [Level.roman, :letter] {
    for items in closer.lists.at_level(level, draft) { closer.close_up(items) }
  }

  for at, line in closer.lines {
    if line.plan != line.as_tidied { plans[at] = line.plan }
  }

  plans
}

fn Closer.add(edit self, paragraph: Paragraph, draft: Draft, decided: [Decision]) {
  at = @lines.size
  var last = @lines.last()?.provision else 0
  for run in paragraph.runs {
    last = max(last, run.provision)
    owner = draft.provisions[run.provision]
    if numbered_by(run, draft) is some(provision) { @shown_at[provision] = at }
    if owner.is_inline and is_reached(owner.within, decided) { @shown_at[run.provision] = at }
    if run.role == :undecided and run.bracket is some(bracket) {
      span = draft.brackets[bracket].span
      end = draft.provisions.partition_point(it => it.start < span.end)
      for hidden in draft.provisions.partition_point(it => it.start <= span.start)..end {
        @shown_at[hidden] = at
      }

      last = max(last, end - 1)
    }
  }

  (provision, ending) = (@lists.line_of(last), ending_of(paragraph))
  if ending.word is some(word) and @lists.kept_ending(provision).word == word {
    @word_at[provision] = at
  }

  plan = Plan { punctuation: ending.punctuation, word_from: ending.word.map(_ => at) }
  @lines.push(Line { provision, is_bare: has_only_conjunction(paragraph), as_tidied: plan, plan })
}

fn Closer.close_up(edit self, items: [Item]) {
  remains = @remains_of(items) else return
  repair = @repair_for(remains)
  if not @overwrites_a_word(repair, remains) { @apply(repair, remains) }
}

// This is none if the list has lost no item.
fn Closer.remains_of(self, items: [Item]) -> Remains? {
  last_item = items[items.size - 1]
  joined = @joined_lines(items)
  outer_word = @bare_word_of(last_item)
  var emptied = Set.of(joined.filter(at => @lines[at].is_bare))
  if outer_word is some(at) { emptied.add(at) }
  var starts = @starts_of(items.map(it => it.first), emptied)
  if starts.size == items.size { return none }

  // If no item is left to take the outer word, it goes back to the letter that they were under.
  if starts.is_empty()
      and outer_word is not none
      and @lists.letter_above(last_item) is some(letter) {
    starts = @starts_of([letter], emptied)
  }

  ends = @ends_of(starts, @lines.partition_point(it => it.provision <= last_item.last), emptied)
  Remains { last_item, joined, outer_word, emptied, ends }
}

fn Closer.repair_for(self, remains: Remains) -> Repair {
  last_but_one = remains.ends.get(remains.ends.size - 2)
  misplaced = remains.joined.filter(at => remains.emptied.has(at) or at > (last_but_one else -1))
  var repair = Repair { misplaced }
  if last_but_one is some(to)
      and not remains.joined.has(to)
      and repair.misplaced.last() is some(from)
      and from > to {
    repair.move = Move { from, to }
  }

  if remains.ends.last() is some(at)
      and (remains.outer_word is not none or @lines[at].provision < remains.last_item.first) {
    repair.new_last = at
  }

  repair
}

// If an item that has to change ends in some other conjunction, the list is left as it is.
fn Closer.overwrites_a_word(self, repair: Repair, remains: Remains) -> Bool {
  [repair.move?.to, repair.new_last].any(line => {
    line is some(at) and @lines[at].plan.word_from is not none and not remains.joined.has(at)
  })
}

fn Closer.apply(edit self, repair: Repair, remains: Remains) {
  if repair.move is some(move) { @move_word(move.from, move.to) }
  for at in repair.misplaced { @lines[at].plan.word_from = none }
  if repair.new_last is some(at) {
    @end_as(at, remains.last_item)

    // A Roman list under the last item may have dropped that word already, as its own.
    if remains.outer_word is some(from) and @lines[from].plan.word_from is not none {
      @move_word(from, at)
    }
  }
}

// The lines with the list's joining word, which may have been typed after every item.
fn Closer.joined_lines(self, items: [Item]) -> List<Int> {
  last_but_one = items.get(items.size - 2) else return []
  word = @lists.ending(last_but_one.last).word else return []
  items[..items.size - 1]
    .filter(item => @lists.ending(item.last).word == word)
    .filter_map(item => @word_at.get(item.last))
}

fn Closer.bare_word_of(self, item: Item) -> Int? {
  at = try @word_at.get(item.last)
  if @lines[at].is_bare { at } else { none }
}

// The first line of each of these items that's left.
fn Closer.starts_of(self, provisions: [Int], emptied: Set<Int>) -> List<Int> {
  provisions
    .filter_map(it => @shown_at.get(it))
    .filter(at => not @lines[at].is_gone() and not emptied.has(at))
}

// The line that each item now ends on. One undecided mark can be the start of several.
fn Closer.ends_of(self, starts: [Int], end: Int, emptied: Set<Int>) -> List<Int> {
  var ends = List<Int>()
  for index, start in starts {
    next = starts.get(index + 1) else max(end, start + 1)
    if next == start { continue }
    var at = next - 1
    while at > start
        and (@lines[at].is_gone() or emptied.has(at) or @lists.is_aside(@lines[at].provision)) {
      at -= 1
    }

    ends.push(at)
  }

  ends
}

fn Closer.move_word(edit self, from: Int, to: Int) {
  origin = @lines[from].plan.word_from.take() else panic("the line has a conjunction")
  typed_in = @lines[origin].provision
  @word_at[typed_in] = to
  edit plan = @lines[to].plan
  plan.word_from = origin
  if not plan.punctuation.parts_items() and plan.punctuation != :colon {
    plan.punctuation = @lists.ending(typed_in).punctuation
  }
}

fn Closer.end_as(edit self, at: Int, lost: Item) {
  edit plan = @lines[at].plan
  if plan.punctuation.parts_items() or plan.punctuation == :absent {
    plan.punctuation = @lists.ending(lost.last).punctuation
  }
}
