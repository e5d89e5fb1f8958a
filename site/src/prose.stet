// Text that's ready to show.
import ./draft { Branch }

pub type Role =
  | wording
  | label  // A paragraph's number, such as "2." or "(b)".
  | undecided
  | gap  // A removed phrase, until it's tidied away. Its text is how that phrase began.
  | open
  | bar
  | close
  | tag(Branch)

// `bracket` is the innermost one that the run comes from. Wording is struck once it has lost.
pub data Run { role: Role, text: Text, bracket: Int? = none, is_struck: Bool = false }

pub type Style = title | heading | plain | clause | item
pub data Paragraph { style: Style = :plain, runs: List<Run> = [] }

pub fn Paragraph.plain_text(self) -> Text { @runs.map(run => run.text).join("") }

pub fn plain_text(paragraphs: [Paragraph]) -> Text {
  paragraphs.map(it => it.plain_text()).join("\n")
}
