import ./full_draft { full_draft }
import ./helpers { Stroke, picked, read, roll, text_of }
import ./prose { plain_text }

fn tagged(text: Str, code: Str, stance: Stance) -> Text {
  with_stance("{roll}{text}", Branch { bracket: 0, alternative: 0 }, code, stance).trim_prefix(roll)
}

test "a tag is added, put in order, and removed once it's empty" {
  expect tagged("[a [b] | c]", "B", :opposes) == `[a [b] {-B} | c]`
  expect tagged(`[a {-c, +b}]`, "A", :prefers) == `[a {*A +B -C}]`
  expect tagged(`[a {+A} ]`, "A", :silent) == "[a ]"
}

test "tagging doesn't change how the text around it reads" {
  expect tagged("colo[|u]r", "A", :supports) == `colo[{+A}|u]r`
  expect tagged(`[a\ {+A}]`, "A", :silent) == `[a\ {}]`
}

test "setting one stance changes no other, and no wording" (
  strokes: List<Stroke>,
  pick: u8,
  stance: Stance,
) {
  source = "{roll}{text_of([Stroke.open] + strokes)}"
  before = parse(source)
  branches = before.tokens.flat_map(token => token.within)
  chosen = picked(branches, pick)
  after = parse(with_stance(source, chosen, "B", stance))
  expect after.problems.is_empty()
  expect plain_text(full_draft(after)) == plain_text(full_draft(before))
  for branch in branches {
    for code in ["A", "B", "C"] {
      expected = if branch == chosen and code == "B" {
        stance
      } else {
        before.alternative(branch).stance(code)
      }

      expect after.alternative(branch).stance(code) == expected
    }
  }
}

// In these, < and > stand for the ends of the selection.
fn shown(change: Edit) -> Text {
  spliced(
    change.source,
    change.selected,
    "<{change.source[change.selected.start..change.selected.end]}>",
  ).trim_prefix(roll)
}

fn bracketed(text: Str) -> Text? {
  marked = "{roll}{text}"
  selected = Span { start: marked.cut('<').0.size, end: marked.cut('>').0.size - 1 }
  shown(try with_bracket(marked.replace("<", "").replace(">", ""), selected))
}

test "a new alternative has no backers, and is ready to type over" {
  expect shown(with_alternative("{roll}[a \{+A} ]", 0)) == `[a {+A} | <new wording> ]`
}

test "a selection is bracketed without the spaces at its ends" {
  expect bracketed("all< long [nets] >go") == "all [<long [nets]>] go"
  expect bracketed(`[all <>nets {+A}]`) == `[all [<new wording>]nets {+A}]`
}

test "a selection that would upset another bracket is refused" {
  expect bracketed(each("[a <b] c [d> e]", "[<a | b>]", `[<a {+A}>]`, `[a {<+A>}]`, "<a [b> c]"))
    is none
}

test "a new bracket never unseats a delegation" { expect bracketed("<>@D Dune") is none }

test "withdrawing from no text doesn't split a word or a paragraph" {
  expect read(tagged(`sub-[{+B} | sea {+A}]bed`, "B", :silent)) == "sub-seabed"
  expect read(tagged("Nets [\{+B}\n| all \{+A}] go.", "B", :silent)) == "Nets all go."
}

const blanks: List<Text> = ["", " ", "\n"]
const wordings: List<Text> = ["", "", "cod", "#", "## ", "## Fund", "@", `a\`, `\[`, `\|`, "[x]"]
const tags: List<Text> = ["", `{+B}`, `{+A}`, `{*A -B}`]

// One alternative, with the blanks before its wording, its tag and its end.
type Offer = [u8; 5]
type Offers = List<Offer> where 1 <= it.size <= 3

fn written(offer: Offer) -> Text {
  choices = [blanks, wordings, blanks, tags, blanks]
  List.filled_by(5, at => picked(choices[at], offer[at])).join("")
}

// Cora is always silent, so nothing that Brin does can settle the bracket for Alba.
test "no stance or new alternative changes another delegation's treaty" (
  offers: Offers,
  begins_line: Bool,
  stance: Stance,
) {
  source = "{roll}{if begins_line { "" } else { "sub-" }}[{offers.map(written).join("|")}]bed"
  draft = parse(source)
  if not draft.problems.is_empty() { return }
  expected = read(source.trim_prefix(roll))
  bracket = draft.brackets.first() else return
  for alternative in 0..bracket.alternatives.size {
    edited = with_stance(source, Branch { bracket: 0, alternative }, "B", stance)
    expect read(edited.trim_prefix(roll)) == expected
  }

  expect read(with_alternative(source, 0).source.trim_prefix(roll)) == expected
}
