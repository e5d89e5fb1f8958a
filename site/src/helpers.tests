// Drafts for the other tests to use, and ways to read them.
import test_tabs { BrowserTab, open_tab }
import unicode
import ./draft { Draft, Stance }
import ./parser
import ./pipeline { reading_for_page }
import ./prose { Paragraph, plain_text }
import ./reading { Reader }

pub const roll = "@A Alba\n@B Brin\n@C Cora\n"

pub const alba = Reader.delegation("A")

// In the tests' drafts, " / " parts two lines just as "\n" does.
pub fn draft_of(text: Str) -> Draft { parser.parse(roll + text.replace(" / ", "\n")) }

// A reading as the page shows it. Both switches start as they do there.
pub fn paragraphs_of(
  text: Str,
  reader: Reader = alba,
  marks: Bool = true,
  renumbers: Bool = false,
) -> List<Paragraph> {
  reading_for_page(draft_of(text), reader, marks, renumbers) else panic("the draft has a mistake")
}

// The same as one text, with " / " between its lines.
pub fn read(text: Str, reader: Reader = alba, marks: Bool = true, renumbers: Bool = false) -> Text {
  plain_text(paragraphs_of(text, reader, marks, renumbers)).replace("\n", " / ")
}

pub fn read_renumbered(text: Str, reader: Reader = alba, marks: Bool = true) -> Text {
  read(text, reader, marks, renumbers: true)
}

// Each paragraph after its style, as in "clause: 1. Nets".
pub fn styled(paragraphs: [Paragraph]) -> List<Text> {
  paragraphs.map(it => "{it.style.name}: {it.plain_text()}")
}

pub fn words_of(text: Str) -> List<Text> {
  unicode
    .split_where(text, it => not unicode.is_word_char(it))
    .filter(it => not it.is_empty())
    .map(it => "{it}")
}

// The choice that a drawn byte stands for.
pub fn picked<T: Copy>(choices: [T], pick: u8) -> T { choices[Int(pick) % choices.size] }

// The scraps that some drawn bytes stand for, one after another.
pub fn strung(scraps: [Text], picks: [u8]) -> Text { picks.map(it => picked(scraps, it)).join("") }

// Few enough picks that the scraps they stand for often meet.
pub type Picks = List<u8> where it.size <= 5

// Words, punctuation, numbers and brackets to draw a line from.
pub const phrases: List<Text> = [
  "Nets", "pots", "Ltd.", " ", " ", ",", ".", ";", "(", ")", "—", "\n", "\n1. ", "\n3.1 ", "\n## ",
  `[Gone {-A -B -C}]`, `[kept {+A +B +C}]`, "[open]",
]

// One sentence, which each reader reads in another way.
pub const nets =
  `Nets [shall {+A -B} | may {+B}] be marked[, if [over 2 km {+A -C}] long, {+A -B +C}] at sea.`

// A short treaty with holes in its numbers, and references across them.
pub const hake: Text = [
  "## Article 1. Scope",
  "1. This covers hake.",
  `[1 bis. It covers squid. {+A -B -C}]`,
  "2. It is subject to <Article 4, paragraph 3> and to Article 4 of the Code.",
  "[## Article 2. Rights",
  `Islanders keep their rights. {+A -B +C}]`,
  "## Article 3. Gear",
  "1. No Party shall permit:",
  `[(a) drift nets; {-A -B -C}]`,
  "(b) explosives;",
  "(c) poison.",
  `[2. Trawling is banned. {-A +B -C}]`,
  "3. <Paragraph 1(b)> and <paragraph 2> bind boats <12 m.",
  "## Article 4. Research",
  `[1. Research is open. {-A -B -C}]`,
  "2. It is subject to <Articles 2 and 3>.",
  "3. It is exempt from <Article 3, paragraph 1(c)>.",
].join("\n")

// Alba opposes nearly all of this one.
pub const hollow: Text = [
  `## Article 1. [Fund {-A}]`,
  `[Fleets pay. {-A}]`,
  `## Article 2. [Gear {-A}]`,
  `1. (a) [Lines {-A}].`,
  `2. [Each Party marks {-A}]:`,
  "(a) nets, as <paragraph 2> says.",
].join("\n")

// Random stances would seldom agree, so most of these are at or near a consensus.
pub table Vote | tag: Str {
  carried      | `{+A +B *C}`
  rejected     | `{-A -B -C}`
  alba_objects | `{-A +B +C}`
  brin_objects | `{*A -B +C}`
  alba_silent  | `{+B +C}`
  alba_backs   | `{+A -B -C}`
  alba_unsure  | `{-B -C}`
  divided      | `{+A -C}`
  untagged     | ""
}

pub type Stroke = word | open | bar(Vote) | close(Vote)

// Writes a draft with no mistakes, in which no word is used twice.
pub fn text_of(strokes: [Stroke]) -> Text {
  var text = "", depth = 0
  for at, stroke in strokes {
    match stroke {
      :open if depth < 6 => {
        text.add(" [W{at}")
        depth += 1
      }
      :bar(vote) if depth > 0 => text.add(" {vote.tag} | W{at}")
      :close(vote) if depth > 0 => {
        text.add(" {vote.tag}]")
        depth -= 1
      }
      else => text.add(" W{at}")
    }
  }

  text + " {Vote.carried.tag}]".repeat(depth)
}

// Opens the page, and types a draft among Alba, Brin and Cora.
pub fn open_with(text: Str) -> BrowserTab {
  tab = open_tab("/")
  tab.type("Source", "{roll}{text}")
  tab
}

// The editor's text, with a plain "-" for each that a tag shows as non-breaking.
pub fn source_in(tab: BrowserTab) -> Text { tab.value("Source").replace("\u{2011}", "-") }
