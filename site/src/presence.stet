// What a reading has made of each provision.
import ./characters { has_words }
import ./decisions { Decision, is_rejected }
import ./draft { Branch, Draft, Token }
import ./labels { numbered_by }
import ./prose { Paragraph }
import ./provisions { Provision }
import ./reading { Fate, Reader, decide }

// An `undecided` provision is hidden, but only because a bracket is undecided.
pub type Presence = shown | undecided | removed

// The places of the source's outline that have wording which a reading doesn't show.
pub data Absences { removed: Set<Int> = Set(), undecided: Set<Int> = Set() }

// Wording that its reader opposes is removed, however the rest of its bracket is decided.
fn fate_within(within: [Branch], draft: Draft, reader: Reader, decided: [Decision]) -> Fate {
  var fate = Fate.kept
  for branch in within {
    match decided[branch.bracket] {
      :takes(taken) if taken == branch.alternative => {}
      :undecided if not is_opposed(draft, reader, branch) => fate = :undecided
      else => return :removed
    }
  }

  fate
}

fn is_opposed(draft: Draft, reader: Reader, branch: Branch) -> Bool {
  match reader {
    :everyone => is_rejected(draft.alternative(branch), draft.delegations)
    :delegation(code) => draft.alternative(branch).is_opposed_by(code)
  }
}

pub fn absences_in(draft: Draft, reader: Reader) -> Absences {
  decided = decide(draft, reader)
  var absences = Absences {}
  for token in draft.tokens {
    if not token.is_wording() { continue }
    fate = fate_within(token.within, draft, reader, decided)
    if fate == :kept { continue }
    provision = draft.outline.provision_at(token, draft)
    if not is_more_than_number(token, draft.provisions[provision]) { continue }
    edit places = if fate == :removed { absences.removed } else { absences.undecided }
    add_owners(edit places, draft, provision)
  }

  absences
}

// Whether a token has a word besides any number that it begins its provision with.
fn is_more_than_number(token: Token, owner: Provision) -> Bool {
  if owner.start == token.start { owner.has_words } else { has_words(token.wording()) }
}

// Adds a provision's place, and those of the clause and the article that it's in.
pub fn add_owners(edit places: Set<Int>, draft: Draft, provision: Int) {
  var place = draft.outline.place(provision)
  if not places.add(place) { return }
  while place != 0 {
    place = draft.outline.places[place].parent
    if draft.outline.places[place].level is :article | :clause | :dotted_clause {
      places.add(place)
    }
  }
}

// By provision. One is only shown if the mended reading has its number, so the two can't disagree.
pub fn presences_in(paragraphs: [Paragraph], draft: Draft, reader: Reader) -> List<Presence> {
  var seen = Set.of([0]), occupied = Set<Int>()
  for paragraph in paragraphs {
    if paragraph.heading is some(provision) { seen.add(provision) }
    for run in paragraph.runs {
      add_owners(edit occupied, draft, run.provision)
      owner = draft.provisions[run.provision]
      if owner.level == :passage or owner.is_inline { seen.add(run.provision) }
      if numbered_by(run, draft) is some(provision) { seen.add(provision) }
    }
  }

  decided = decide(draft, reader)
  absences = absences_in(draft, reader)
  List.filled_by(draft.provisions.size, at => {
    provision = draft.provisions[at]
    place = draft.outline.place(at)
    is_open = absences.undecided.has(place)
    match fate_within(provision.within, draft, reader, decided) {
      fate if seen.has(at) and (fate == :kept or not provision.is_inline) => Presence.shown
      :kept if is_open => :undecided
      :undecided if is_open or occupied.has(place) or not absences.removed.has(place) => :undecided
      else => :removed
    }
  })
}
