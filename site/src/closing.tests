import ./helpers { Picks, Stroke, Vote, alba, draft_of, picked, read, strung, words_of }
import ./reading { chosen_parts }
import ./tidy { all_tidied }
import ./typeset { laid_out }

// The joining word and the last ending

test "a list closes up, whichever item it loses" {
  text = `1. Each Party marks: / (a) [nets {+A +B -C}]; / (b) [lines {-A +B +C}]; and / `
    + `(c) [pots {+A -B +C}].`
  expect read(text) == "1. Each Party marks: / (a) nets; and / (c) pots."
  expect read(text, :delegation("B")) == "1. Each Party marks: / (a) nets; and / (b) lines."
  expect read(text, :delegation("C")) == "1. Each Party marks: / (b) lines; and / (c) pots."
  expect read(text, renumbers: true) == "1. Each Party marks: / (a) nets; and / (b) pots."
}

test "a list with commas closes up, and an abbreviation's full stop isn't doubled" {
  expect read(`(a) hake, / (b) Sebastes spp., or / [(c) ling. {-A -B -C}]`, :everyone)
    == "(a) hake, or / (b) Sebastes spp."
}

test "the joining word goes if only one item is left" {
  expect read(`(a) nets; and/or / (b) [pots {-A}].`) == "(a) nets."
  expect read(`(a) [nets {-A}]; and/or / (b) pots.`) == "(b) pots."
}

test "the new last item ends as the old one did" {
  expect read(`(a) nets; / (b) lines; or / (c) [pots {-A}], / unless they are lost.`)
    == "(a) nets; or / (b) lines, / unless they are lost."
}

test "an item with no semicolon or comma of its own takes the word's" {
  expect read(`[(a) nets;] / (b) [lines {-A}], and / (c) pots.`) == "[undecided], and / (c) pots."
  expect read(`(a) nets / (b) [pots {-A}].`) == "(a) nets."
  expect read(`(a) Nets go. / (b) [Pots {-A}];`) == "(a) Nets go."
}

test "a word that's typed after every item stays between those that are left" {
  expect read(`(a) [nets {-A}]; or / (b) lines; or / (c) traps; or / (d) [pots {-A}].`)
    == "(b) lines; or / (c) traps."
  expect read(`(a) nets; or / [(b) lines; or {-A}] / [(c) pots. {-A}]`) == "(a) nets."
}

test "a list passes up the word that joins its clause to the next" {
  expect read(`1. (a) nets; / (b) lines; or / (c) [pots {-A}]; and / 2. Traps.`)
    == "1. (a) nets; or / (b) lines; and / 2. Traps."
}

// Which word is a joining word

test "the joining word is found however the item is bracketed" {
  item = each(
    `[(b) lines {-A}]; or`,
    `(b) [Lines {-A}]; or`,
    `(b) [lines; {-A}] or`,
    `(b) “[lines {-A}]” ([long {-A}]); or`,
    `(b) [lines {-A}]; [and {-A} | or {+A}]`,
    `(b) [lines {-A}]; [and {-A}] [or {+A}]`,
    `(b) [lines {-A}]; [and/ {-A}]or`,
    `[(b) lines: / (i) long; and / (ii) lost {-A}]; or`,
    `(b) [lines {-A}]: / (i) [long {-A}]; and / (ii) [lost {-A}]; or`,
  )
  expect read("(a) nets; / {item} / (c) pots.") == "(a) nets; or / (c) pots."
}

test "a joining word that its reader hasn't accepted isn't brought back" {
  text = `(a) nets; / [(b) lines; or {-A +B}] / (c) pots.`
  expect read(text, each(alba, Reader.everyone), marks: false) == "(a) nets; / (c) pots."
  expect read(`(a) nets; / (b) lines; [and | or] / (c) [pots {-A}].`)
    == "(a) nets; / (b) lines; [undecided]."
}

test "a word inside an item joins nothing" {
  expect read(`(a) nets and floats; / (b) pots or traps; / (c) [lines {-A}].`)
    == "(a) nets and floats; / (b) pots or traps."
}

test "a word with no semicolon or comma before it stays where it is" {
  expect read(`(a) nets; / (b) [lines {-A}] and / (c) pots.`) == "(a) nets; / (b) and / (c) pots."
  expect read(`(a) nets; / (b) lines; / or / (c) [pots {-A}].`) == "(a) nets; / (b) lines; / or"
}

test "a word that only ends its item because what followed was removed joins nothing" {
  expect read(`(a) nets; / (b) lines, or [hooks; and {-A}] / (c) [pots {-A}].`)
    == "(a) nets; / (b) lines, or"
  expect read(`(a) nets / (b) lines, or [hooks {-A}] / (c) [pots {-A}]`)
    == "(a) nets / (b) lines, or"
}

test "a joining word whose rival was removed still moves" {
  item = each(`(b) lines; [and {+A}] [or {-A}]`, `(b) lines; and[/or {-A}]`)
  expect read("(a) nets; / {item} / (c) [pots \{-A}].") == "(a) nets; and / (b) lines."
}

test "a removed “but” is no rival, so the word before it stays" {
  expect read(`(a) nets; / (b) lines; [and {+A}] [but {-A}] / (c) [pots {-A}].`)
    == "(a) nets; / (b) lines; and"
}

// What's removed from straight after a conjunction, and whether that's only its rival.
table Loss     | source: Str                  | is_rival: Bool {
  nothing      | ""                           | true
  rival        | ` [or {-A}]`                 | true
  long_rival   | ` [and/or {-A}]`             | true
  slash        | `[/or {-A}]`                 | true
  word         | ` [hooks {-A}]`              | false
  like_a_rival | ` [oars {-A}]`               | false
  ending       | ` [hooks; and {-A}]`         | false
  other_ending | ` [hooks, or {-A}]`          | false
  after_rival  | ` [or hooks {-A}]`           | false
  no_text      | ` [hooks {-A} | {+A}]`       | false
  nested       | ` [[hooks {-A}] {+A}]`       | false
  reference    | ` [<subparagraph (a)> {-A}]` | false
  figure       | ` [5% {-A}]`                 | false
}

test "a conjunction only moves if its item was typed to end in it, or in its rivals" (
  losses: List<Loss>,
  picks: (u8, u8, u8),
  is_roman: Bool,
) {
  word = picked(["and", "or", "and/or"], picks.0)
  pause = picked([";", ","], picks.1)
  typed = picked(["lines# W", `lines# [W {+A}]`, `lines [too {-A}]# W`], picks.2)
  (first, second, third) = if is_roman {
    ("(a) Gear: / (i)", "(ii)", "(iii)")
  } else {
    ("(a)", "(b)", "(c)")
  }

  item = typed.replace("#", pause).replace("W", word) + losses.map(it => it.source).join("")
  expect read("{first} nets; / {second} {item} / {third} [pots \{-A}].")
    == if losses.all(it => it.is_rival) {
      "{first} nets; {word} / {second} lines."
    } else {
      "{first} nets; / {second} lines{pause} {word}"
    }
}

// Where an item ends

test "an item ends where the list under it does, and each list keeps its own word" {
  text = `(a) nets that are: / (i) fixed; / (ii) drifting; or / (iii) [towed {-A +B}]; and / `
    + `(b) [pots {+A -B}].`
  expect read(text) == "(a) nets that are: / (i) fixed; or / (ii) drifting; and / (b) pots."
  expect read(text, :delegation("B"))
    == "(a) nets that are: / (i) fixed; / (ii) drifting; or / (iii) towed."
  expect read(text.replace("+A", "-A")) == "(a) nets that are: / (i) fixed; or / (ii) drifting."
}

test "a list can begin on its letter's line" {
  expect read(`(a) (i) nets; / (ii) lines; or / (iii) [pots {-A}]; and / (b) traps.`)
    == "(a) (i) nets; or / (ii) lines; and / (b) traps."
}

test "a letter that loses its whole Roman list takes back the word that ended it" {
  romans = `(i) [fixed {-A}]; and / (ii) [towed {-A}]`
  expect read("(a) nets: / {romans}; or / (b) pots.") == "(a) nets: or / (b) pots."
  expect read("(a) nets: / {romans}; or / (b) lines; or / (c) pots.")
    == "(a) nets: or / (b) lines; or / (c) pots."
}

test "a word that has gone with its Roman list isn't passed on by the letter too" {
  text = `(a) nets; / (b) [lines {-A}]: / (i) [long {-A}]; and / Also: / `
    + `[(ii) lost {-A} | (a) cod {-A}]`
  expect read(text) == "(a) nets; / Also:"
}

test "the Roman items of an emptied letter end the letter before" {
  expect read(`(a) nets; / (b) [lines {-A}]: / (i) long; or / (ii) lost; and / (c) pots.`)
    == "(a) nets; / (i) long; or / (ii) lost; and / (c) pots."
  expect read(`(a) nets; / (b) lines; and / (c) [pots {-A}]: / (i) big; or / (ii) lost.`)
    == "(a) nets; and / (b) lines; / (i) big; or / (ii) lost."
}

test "bullets can end an item, but a note or the next paragraph can't" {
  expect read(`(a) nets; / (b) lines: / – long; or / – lost; and / (c) [pots {-A}].`)
    == "(a) nets; and / (b) lines: / – long; or / – lost."
  expect read(`(a) nets; / A note. / (b) [lines {-A}]; and / (c) pots.`)
    == "(a) nets; and / A note. / (c) pots."
  expect read(`(1) Gear: / (a) nets; and / (b) [pots {-A}]. / (2) Boats;`)
    == "(1) Gear: / (a) nets. / (2) Boats;"
}

// Which items a list has

test "an undecided item is one of its list for as long as it's shown" {
  text = `(a) nets; / (b) [lines {+A}]; and / (c) [pots {-A -B -C}].`
  expect read(text, :everyone) == "(a) nets; and / (b) […]."
  expect read(text, :everyone, marks: false) == "(a) nets."
}

test "a list hasn't lost the items of a longer rival, or of the list before it" {
  expect read(`[(a) nets; and / (b) lines, {+A} | (a) cod; / (b) ling; or / (c) hake.] / if lost.`)
    == "(a) nets; and / (b) lines, / if lost."
  expect read(`(a) nets; and / (b) lines; / [Also: / (a) cod; or / (b) ling. {-A}]`)
    == "(a) nets; and / (b) lines;"
}

test "a list that's numbered with figures isn't closed up" {
  expect read(`(1) nets; / (2) lines; and / (3) [pots {-A}].`) == "(1) nets; / (2) lines; and"
}

// Numbers and references

test "a hidden item keeps its place in the count" {
  text = `(a) nets; / (b) [lines {+A}]; and / (c) pots, as in <subparagraph (b)>.`
  expect read(text, :everyone, marks: false, renumbers: true)
    == "(a) nets; and / (c) pots, as in [undecided: subparagraph (b)]."
}

test "an emptied item leaves its clause's number just as any other does" {
  expect read(`1. (a) [nets {-A}]; and / (b) pots.`) == "1. / (b) pots."
  expect read(`1. (a) [nets {-A}]; and / (b) [pots {-A}]. / 2. See <paragraph 1>.`)
    == "2. See [removed: paragraph 1]."
}

test "references follow a closed-up list, and can end an item" {
  text =
    `(a) see <subparagraph (c)>; / (b) [lines {-A}]; and / (c) not <subparagraph (b)>; / [Also.]`
  expect read(text, renumbers: true)
    == "(a) see subparagraph (b); and / (b) not [removed: subparagraph (b)]; / [undecided]"
}

// What closing up never does

test "one conjunction is never written over another" {
  expect read(`(a) nets; or / (b) lines; and / (c) [pots {-A}].`) == "(a) nets; or / (b) lines; and"
  expect read(`(a) nets; or / (b) [lines {-A}]; and / (c) pots.`)
    == "(a) nets; or / (b) and / (c) pots."
  expect read(`(a) nets; / (b) lines: / – long; or / [– lost; and {-A}] / (c) [pots {-A}].`)
    == "(a) nets; / (b) lines: / – long; or"
}

// Alba's reading and the agreed text, each before and after its lists are closed up.
fn closings_of(text: Str, marker: Str?) -> List<(List<Paragraph>, List<Paragraph>)> {
  draft = draft_of(text)
  [Reader.everyone, alba].map(reader => {
    parts = chosen_parts(draft, reader) else panic("the draft has a mistake")
    before = all_tidied(laid_out(parts, draft, marker))
    (before, closed_up(before, draft, reader))
  })
}

// A piece of a list, and the bracket that it opens or closes.
data Scrawl { scraps: Picks, stroke: Stroke }

const list_scraps: List<Text> = [
  "\n(a) ", "\n(b) ", "\n(c) ", "\n(i) ", "\n(ii) ", "\n(b) (i) ", "\n1. (a) ", "\n– ", "\n",
  "Nets", " vendor", ";", ",", ".", ":", "; and", "; and", ", or", " and/or", " or",
]

fn scrawled(scrawls: [Scrawl]) -> Text {
  var text = "", depth = 0
  for scrawl in scrawls {
    text.add(strung(list_scraps, scrawl.scraps))
    match scrawl.stroke {
      :open if depth < 3 => (text, depth) = ("{text}[", depth + 1)
      :bar(vote) if depth > 0 => text.add(" {vote.tag} | ")
      :close(vote) if depth > 0 => (text, depth) = ("{text} {vote.tag}]", depth - 1)
      else => {}
    }
  }

  text + " {Vote.rejected.tag}]".repeat(depth)
}

fn words_beside_numbers(paragraphs: [Paragraph]) -> List<Text> {
  paragraphs.flat_map(paragraph => {
    body = paragraph.runs.filter(run => run.role != :label).map(run => run.text).join("")
    words_of(body.lower_ascii().replace("and/or", "and_or"))
  })
}

test "however a list is typed, closing it up only moves or drops conjunctions" (
  scrawls: List<Scrawl>,
  has_marks: Bool,
) {
  conjunctions = ["and", "or", "and_or"]
  for (before, after) in closings_of(
    scrawled(scrawls),
    if has_marks { some("[…]") } else { none },
  ) {
    (had, has) = (words_beside_numbers(before), words_beside_numbers(after))
    expect has.filter(it => not conjunctions.has(it)) == had.filter(it => not conjunctions.has(it))
    for word in conjunctions {
      expect has.count(it => it == word) <= had.count(it => it == word)
    }
  }
}

// Each keeps a word of its own, or an undecided mark.
const kept_items: List<Text> = [
  "N Nets#",
  `N [Nets {-A -B -C}] go#`,
  `N Nets[# {-A -B -C}]`,
  `[N Nets# {+A +B +C}]`,
  "[N Nets#]",
  "N [Nets]#",
  `[N Nets# {+A +B +C} | N Pots; or\n(z) Lines.]`,
  `N Nets#\n– [lost {-A -B -C}]#`,
  `N Nets#\n[A note# {-A -B -C}]`,
]

test "a list that loses no item is left as it is" (items: List<(u8, u8, u8)>) {
  lines = items.map(((form, number, end)) => {
    picked(kept_items, form)
      .replace(`\n`, "\n")
      .replace("N ", picked(["(a) ", "(b) ", "(i) ", "(ii) ", "1. (a) "], number))
      .replace("#", picked(["", ";", ".", ":", "; and", ", or", " and"], end))
  })

  for (before, after) in closings_of(lines.join("\n"), "[…]") { expect after == before }
}
