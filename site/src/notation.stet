// A reminder of how the source is written.

const notes: List<(Text, Text)> = [
  ("@KOR Korvath", "names a delegation"),
  ("[shall | may]", "alternatives, which can nest"),
  (`[may {+KOR -TAM}]`, "who supports and opposes"),
  (`{*KOR}`, "supports, as a first choice"),
  ("# Title, ## Article", "headings"),
  ("<Article 2, paragraph 1>", "a reference"),
  (`\[ \<`, "marks that are just text"),
]

pub view Notation() {
  <p><strong>"Click any bracket to record who backs it,"</strong>" or type:"</p>
  <dl>
    for (example, meaning) in notes key example {
      <dt>{example}</dt>
      <dd class="muted">{meaning}</dd>
    }
  </dl>
}
