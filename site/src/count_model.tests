// Draws a treaty as a list of lines, and checks its numbers and references against a plain model,
// and against what someone who follows them on the page would find.
import unicode
import ./draft { Draft }
import ./helpers { alba, paragraphs_of, picked, roll }
import ./labels { numbered_by }
import ./parser
import ./pipeline { reading_for_page }
import ./prose { Paragraph }
import ./reading { Reader }

type Rank = article | clause | letter | roman | passage

// Most lines are kept, so that most references have something to lead to.
table Form      | source: Str {
  plain         | "N W"
  common        | "N W"
  carried       | `[N W {+A +B +C}]`
  rival_carried | `[N Rival | N W {+A +B +C}]`
  struck        | `[N W {-A -B -C}]`
  emptied       | `N [W {-A -B -C}]`
  open          | "[N W]"
  rivals_open   | "[N W | N Rival]"
}

// A line cites another, by its whole address unless it `is_local` and they share an article. The
// article comes last if it `says_of`.
data Line { rank: Rank, form: Form, number: u8, cites: u8, is_local: Bool, says_of: Bool = false }
type Lines = List<Line> where it.size <= 24

const first_line = Line { rank: :article, form: :plain, number: 0, cites: 0, is_local: false }

fn typed_number(line: Line) -> Text {
  numbers: List<Text> = match line.rank {
    :article | :clause => ["1", "2", "2 bis", "3", "5", "8", "10"]
    :letter => ["b", "b ter", "c", "d", "e", "f", "g"]
    :roman => ["ii", "iii", "iii bis", "iv", "v", "vi", "ix"]
    :passage => [""]
  }

  picked(numbers, line.number)
}

fn label(rank: Rank, number: Str) -> Text {
  match rank {
    :article => "Article {number}."
    :clause => "{number}."
    :letter | :roman => "({number})"
    :passage => ""
  }
}

// A line and those that it's under, among the lines that are `present`, from its article down.
fn chain(lines: [Line], present: [Int], at: Int) -> List<Int> {
  parent = present.last_where(it => it < at and Int(lines[it].rank) < Int(lines[at].rank))
  if parent is some(above) { chain(lines, present, above) + [at] } else { [at] }
}

fn citation(lines: [Line], steps: [Int], numbers: [Text]) -> Text {
  var text = ""
  for at in steps {
    match lines[at].rank {
      :article => text.add("Article {numbers[at]}")
      :clause => text.add(", paragraph {numbers[at]}")
      else =>
        text.add("{if text.contains("paragraph") { "" } else { ", subparagraph " }}({numbers[at]})")
    }
  }

  text.trim_prefix(", ")
}

fn as_said(line: Line, citation: Str) -> Text {
  (article, some(rest)) = citation.cut_text(", ") else return citation
  if line.says_of { "{rest} of {article}" } else { citation }
}

fn indexes(lines: [Line]) -> List<Int> { List.filled_by(lines.size, at => at) }

// The lines that a line's reference names, and how many of the first it leaves unsaid.
fn cited_by(lines: [Line], at: Int) -> (List<Int>, Int) {
  citable = indexes(lines).filter(it => lines[it].rank != :passage)
  steps = chain(lines, indexes(lines), picked(citable, lines[at].cites))
  is_local = lines[at].is_local and steps.size > 1 and lines[steps[1]].rank == :clause
  (steps, Int(is_local and chain(lines, indexes(lines), at)[0] == steps[0]))
}

fn source_of(lines: [Line]) -> Text {
  indexes(lines)
    .map(at => {
      (line, (steps, unsaid)) = (lines[at], cited_by(lines, at))
      number =
        "{if line.rank == :article { "## " } else { "" }}{label(line.rank, typed_number(line))}"
      reference = as_said(line, citation(lines, steps[unsaid..], lines.map(typed_number)))
      line.form.source.replace("W", "W{at} cites <{reference}>").replace("N", number)
    })
    .join("\n")
}

type Status = gone | hidden | bare | whole

fn status(lines: [Line], at: Int, has_marks: Bool) -> Status {
  match lines[at].form {
    :struck => return :gone
    :open | :rivals_open => return :hidden
    :emptied if lines[at].rank is :article | :clause => {}
    :emptied => return :gone
    else => return :whole
  }

  own = indexes(lines).filter(it => it > at and chain(lines, indexes(lines), it).has(at))
  if own.any(it => lines[it].form is not :struck | :emptied | :open | :rivals_open) { return :bare }
  if not own.any(it => lines[it].form is :open | :rivals_open) { return :gone }
  if has_marks { :bare } else { :hidden }
}

fn new_number(lines: [Line], present: [Int], at: Int) -> Text {
  above = chain(lines, present, at).filter(it => it != at)
  earlier = present.count(other => {
    other < at
      and lines[other].rank == lines[at].rank
      and chain(lines, present, other) == above + [other]
  })

  match lines[at].rank {
    :letter => "abcdefghijklmnopqrstuvwxyz"[earlier..earlier + 1]
    :roman => "x".repeat((earlier + 1) / 10)
      + ["", "i", "ii", "iii", "iv", "v", "vi", "vii", "viii", "ix"][(earlier + 1) % 10]
    else => "{earlier + 1}"
  }
}

// The lines among `present` that have the same typed address as the last of `steps`. If its article
// goes unsaid, they're also in the article of the line `from`.
fn namesakes(lines: [Line], present: [Int], steps: [Int], unsaid: Int, from: Int) -> List<Int> {
  typed = lines.map(typed_number)
  present.filter(other => {
    theirs = chain(lines, present, other)
    theirs[..unsaid] == chain(lines, present, from)[..unsaid]
      and citation(lines, theirs[unsaid..], typed) == citation(lines, steps[unsaid..], typed)
  })
}

fn has_twin(lines: [Line], present: [Int], numbers: [Text], at: Int) -> Bool {
  above = chain(lines, present, at).filter(it => it != at)
  lines[at].rank is :letter | :roman and present.any(other => {
    other != at
      and numbers[other] == numbers[at]
      and chain(lines, present, other) == above + [other]
  })
}

fn model_reference(lines: [Line], statuses: [Status], numbers: [Text], at: Int) -> Text {
  (steps, unsaid) = cited_by(lines, at)
  present = indexes(lines).filter(it => statuses[it] != :gone)
  typed = as_said(lines[at], citation(lines, steps[unsaid..], lines.map(typed_number)))
  var flaws = List<Text>(), reached = List<Int>()
  for end in unsaid + 1..=steps.size {
    named = namesakes(lines, indexes(lines), steps[..end], unsaid, at).filter(it => present.has(it))
    match named {
      [] => flaws.push("removed")
      [only] if namesakes(lines, present, steps[..end], unsaid, at) == named => {
        if statuses[only] == :hidden { flaws.push("undecided") }
        reached.push(only)
      }
      else => flaws.push("ambiguous")
    }
  }

  for flaw in ["removed", "ambiguous", "undecided"] {
    if flaws.has(flaw) { return "[{flaw}: {typed}]" }
  }

  // A ninth letter can be given the same "(i)" as a Roman item beside it.
  if reached.any(it => has_twin(lines, present, numbers, it)) { return "[ambiguous: {typed}]" }
  as_said(lines[at], citation(lines, reached, numbers))
}

fn model(lines: [Line], has_marks: Bool, renumbers: Bool) -> List<Text> {
  statuses = indexes(lines).map(at => status(lines, at, has_marks))
  present = indexes(lines).filter(it => statuses[it] != :gone)
  numbers = indexes(lines)
    .map(at => if renumbers { new_number(lines, present, at) } else { typed_number(lines[at]) })
  var read = List<Text>()
  for at in present {
    number = label(lines[at].rank, numbers[at])
    match statuses[at] {
      :bare => read.push(number)
      :whole =>
        read.push("{number} W{at} cites {model_reference(lines, statuses, numbers, at)}".trim())
      else => if has_marks { read.push("[…]") }
    }
  }

  read
}

fn agreed_text(lines: [Line], has_marks: Bool, renumbers: Bool) -> List<Text> {
  paragraphs_of(source_of(lines), :everyone, has_marks, renumbers).map(it => it.plain_text())
}

test "numbers and references match a plain model" (more: Lines, has_marks: Bool, renumbers: Bool) {
  lines = [first_line] + more
  expect agreed_text(lines, has_marks, renumbers) == model(lines, has_marks, renumbers)
}

// The address that someone would give each line of a finished text, by the numbers above it.
fn addresses_on_page(page: [Text]) -> List<Text> {
  var article = "", clause = "", letter = "", addresses = List<Text>()
  for line in page {
    number = line.cut('W').0.trim().trim_suffix(".")
    var items = ""
    if number.starts_with("Article") {
      (article, clause, letter) = ("{number}", "", "")
    } else if number.get(0) is some('0'..='9') {
      (clause, letter) = (", paragraph {number}", "")
    } else if number.starts_with("(") {
      is_roman = number[1] is 'i' | 'v' | 'x'
      if not is_roman { letter = number }
      items = if is_roman { letter + number } else { letter }
      if clause.is_empty() { items = ", subparagraph {items}" }
    }

    addresses.push(if number.is_empty() { "" } else { article + clause + items })
  }

  addresses
}

test "a reference that isn't marked leads to one line, with the number that it named" (
  more: Lines,
  renumbers: Bool,
) {
  lines = [first_line] + more.filter(it => it.form is not :open | :rivals_open)
  (page, typed) = (agreed_text(lines, true, renumbers), lines.map(typed_number))

  // From the ninth letter on, this reader couldn't tell an "(i)" from a Roman one.
  if page.any(it => it.starts_with("(h)")) { return }
  addresses = addresses_on_page(page)
  for at, line in page {
    (own, some(said)) = line.cut_text(" cites ") else continue
    if said.starts_with("[") { continue }
    reference: Text = if said.cut_text(" of ") is (part, some(whole)) {
      "{whole}, {part}"
    } else {
      said
    }

    article =
      page[..at + 1].find_last_where(it => it.starts_with("Article")) else panic("it's first")
    reached_lines = List.filled_by(page.size, it => it).filter(other => {
      if reference.starts_with("Article") { return addresses[other] == reference }
      page[..other + 1].find_last_where(it => it.starts_with("Article")) == article
        and addresses[other] == "{addresses[article]}, {reference}"
    })

    expect reached_lines.size == 1

    // A number that's left alone has no word to know it by.
    (_, some(word)) = page[reached_lines[0]].cut('W') else continue
    (steps, _) = cited_by(lines, line_number(own.cut('W').1 else ""))
    reached = chain(lines, indexes(lines), line_number(word))
    expect citation(lines, reached, typed) == citation(lines, steps, typed)
  }
}

fn line_number(text: Str) -> Int { text.cut(' ').0.to_int() else panic("each W has a number") }

const scraps: List<Text> = [
  "[", "[", " | ", "]", ` {+A}]`, ` {-A}]`, ` {-A} | `, "\n", "\n", " ", ".", ",", "Nets", " pots",
  "# ", "## ", "### ", "## Article 2", "Article 3 bis. ", "2. ", "2ter. ", "3.1 ", "(a) ", "(h) ",
  "(i) ", "(ii) ", "c) ", "– ", "<Article 2>", "<paragraph 2>", "<subparagraph (a)>", " \{-A} |\n",
]

// Its brackets are balanced, and it's left with only the references that lead somewhere.
fn jumbled(picks: [u8]) -> Draft {
  var text = "", depth = 0
  for pick in picks {
    scrap = picked(scraps, pick)
    if depth == if scrap == "[" { 5 } else if scrap.has(']') or scrap.has('|') { 0 } else { -1 } {
      continue
    }

    depth += Int(scrap == "[") - Int(scrap.has(']'))
    text.add(scrap)
  }

  var source = roll + text + "]".repeat(depth)
  loop {
    draft = parser.parse(source)
    if draft.problems.is_empty() { return draft }
    for problem in reverse draft.problems {
      source = "{source[..problem.span.start]}cod{source[problem.span.end..]}"
    }
  }
}

// The words that the scraps have, and the marks that both readings must share.
const wording: List<Text> = ["nets", "pots", "cod", "article", "paragraph", "removed", "undecided"]

fn wording_of(paragraph: Paragraph) -> List<Text> {
  unicode
    .split_where(paragraph.plain_text(), it => not unicode.is_letter(it))
    .filter(word => wording.any(it => word.lower_ascii().contains(it)))
    .map(it => "{it}")
}

test "however numbers and brackets are jumbled, renumbering leaves the wording alone" (
  picks: List<u8>,
  has_marks: Bool,
) {
  draft = jumbled(picks)
  for reader in [Reader.everyone, alba] {
    off = reading_for_page(draft, reader, has_marks) else panic("the draft has a mistake")
    on = reading_for_page(draft, reader, has_marks, renumbers: true)
      else panic("the draft has a mistake")
    expect on.size == off.size
    for at, paragraph in on {
      (before, after) = (wording_of(off[at]).join(" "), wording_of(paragraph).join(" "))

      // Renumbering can make a reference ambiguous, and a mark takes no capital and parts words.
      expect after == before
        or (paragraph.plain_text().contains("[ambiguous")
          and after.replace(" ", "").equals_no_case_ascii(before.replace(" ", "")))
    }

    // A number that the outline had missed would be left as it was typed.
    for run in off.flat_map(it => it.runs) {
      expect run.role != :label or numbered_by(run, draft) is not none
    }
  }
}

test "however numbers and brackets are jumbled, no heading has wording from before its mark" (
  picks: List<u8>,
) {
  draft = jumbled(picks)
  for paragraph in reading_for_page(draft, alba) else panic("the draft has a mistake") {
    heading = paragraph.heading else continue
    for run in paragraph.runs {
      expect run.role == :undecided or run.text.is_blank() or run.provision >= heading
    }
  }
}
