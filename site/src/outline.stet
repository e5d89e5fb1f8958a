// Counts provisions, and says which belongs to which. The source has an outline of them all, and
// each reading has one of those that it hasn't removed.
import ./draft { Branch, Draft, Token, are_rivals }
import ./numerals { letters, roman }
import ./provisions { Level, Provision }

// A place in the count. It has one provision, or several rivals that were typed with one number.
pub data Place {
  level: Level,
  number: Text = "",
  parent: Int = 0,
  // This counts from 1 in its list.
  position: Int = 1,
  provisions: List<Int> = [],
}

// The first place is the draft's own, and is its own parent.
pub data Outline {
  places: List<Place> = [Place { level: :draft, provisions: [0] }],
  // By provision.
  place_of: List<Int?> = [0],
}

pub fn outline_of(provisions: [Provision], is_counted: fn(Int) -> Bool) -> Outline {
  var outline = Outline {}, counts = Map<(Int, Level), Int>()
  var namesakes = Map<(Int, Level, Text), List<Int>>()
  for at in 1..provisions.size {
    if not is_counted(at) {
      outline.place_of.push(none)
      continue
    }

    provision = provisions[at]
    previous = outline.place(outline.last_counted(provisions[..at], provision.within))
    for level in provision.restarts { counts[(outline.above(previous, level), level)] = 0 }
    (level, number) = (provision.level, provision.number)
    parent = outline.above(previous, level)
    edit count = counts.get_or_insert((parent, level), 0)
    edit alike = namesakes.get_or_insert((parent, level, number), [])
    if outline.rivals_place(alike, provisions, provision) is some(shared) {
      outline.places[shared].provisions.push(at)
      outline.place_of.push(shared)
      count = max(count, outline.places[shared].position)
    } else {
      count += 1
      if not provision.within.is_empty() { alike.push(outline.places.size) }
      outline.place_of.push(outline.places.size)
      outline.places.push(Place { level, number, parent, position: count, provisions: [at] })
    }
  }

  outline
}

pub fn Outline.renumbered(take self) -> Outline {
  for edit place in @places {
    match place.level {
      :article | :clause => place.number = "{place.position}"
      :letter => place.number = letters(place.position)
      :roman => place.number = roman(place.position)
      else => {}
    }
  }

  self
}

// The first of these places that has only rivals of `newcomer`.
fn Outline.rivals_place(self, places: [Int], provisions: [Provision], newcomer: Provision) -> Int? {
  if newcomer.within.all(it => it.alternative == 0) { return none }
  places.first_where(place => {
    @places[place].provisions.all(it => are_rivals(provisions[it].within, newcomer.within))
  })
}

// The last of `earlier` that's counted, and can be read along with `within`.
fn Outline.last_counted(self, earlier: [Provision], within: [Branch]) -> Int {
  for at, provision in reverse earlier {
    if @place_of[at] is not none and not are_rivals(provision.within, within) { return at }
  }

  0
}

// The provision that a token's wording is in.
pub fn Outline.provision_at(self, token: Token, draft: Draft) -> Int {
  begun = draft.provisions.partition_point(it => it.start <= token.start)
  @last_counted(draft.provisions[..begun], token.within)
}

pub fn Outline.place(self, provision: Int) -> Int {
  @place_of[provision] else panic("the provision is counted")
}

pub fn Outline.place_at(self, token: Token, draft: Draft) -> Int {
  @place(@provision_at(token, draft))
}

// The place that something of this level would belong to, if it came next after `place`.
pub fn Outline.above(self, place: Int, level: Level) -> Int {
  var at = place
  while @places[at].level.depth >= level.depth { at = @places[at].parent }
  at
}

// A place and all that it belongs to, from the outermost in.
pub fn Outline.lineage(self, place: Int) -> List<Int> {
  var found = List<Int>(), at = place
  while at != 0 {
    found.insert(0, at)
    at = @places[at].parent
  }

  found
}

// Names a place by its typed numbers, as in "Article 3, paragraph 1(b)". It may have none.
pub fn Outline.address(self, place: Int) -> Text {
  var parts = List<Text>(), paragraph = ""
  for at in @lineage(place) {
    number = @places[at].number
    match @places[at].level {
      :article => parts.push("Article {number}")
      :clause | :dotted_clause => paragraph = "paragraph {number}"

      // Unnumbered words after a list round off the clause, and not its last item.
      :letter | :roman if @places[place].level != :passage => {
        if paragraph.is_empty() { paragraph = "subparagraph " }
        paragraph.add("({number})")
      }
      else => {}
    }
  }

  if not paragraph.is_empty() { parts.push(paragraph) }
  parts.join(", ")
}

// Where a bracket's first wording is in the source, or if it has none, the bracket itself.
pub fn address_of_bracket(draft: Draft, bracket: Int) -> Text {
  span = draft.brackets[bracket].span
  from = draft.tokens.partition_point(it => it.start < span.start)
  inside = draft.tokens[from..draft.tokens.partition_point(it => it.start < span.end)]
  first = inside.find_where(it => it.is_visible_wording())
  draft.outline.address(draft.outline.place_at(inside[first else 0], draft))
}
