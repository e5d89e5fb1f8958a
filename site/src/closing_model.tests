// Draws a lettered list with Roman lists under it, and checks how it closes up against a plain
// model, which goes by the list's shape and reads no text.
import ./helpers { paragraphs_of }

type Status = kept | lost | open

// N is an item's number, W its wording and E its ending. The joining word is only there to be moved
// if E is outside the bracket, or the room has taken that.
table Form        | source: Str                       | status: Status | has_word: Bool {
  plain           | "N WE"                            | :kept          | true
  trimmed         | `N W [Gone {-A -B -C}]E`          | :kept          | true
  carried         | `[N WE {+A +B +C}]`               | :kept          | true
  rival_carried   | `[N Rival; or | N W {+A +B +C}]E` | :kept          | true
  emptied         | `N [W {-A -B -C}]E`               | :lost          | true
  no_text         | `N [W | {+A +B +C}]E`             | :lost          | true
  struck          | `[N W {-A -B -C}]E`               | :lost          | true
  struck_whole    | `[N WE {-A -B -C}]`               | :lost          | false
  open            | "N [W]E"                          | :open          | true
  open_and_number | "[N W]E"                          | :open          | true
}

table Word   | text: Str {
  none_typed | ""
  both       | " and"
  either     | " or"
  all        | " and/or"
}

table Pause | text: Str {
  semicolon | ";"
  comma     | ","
}

table Last  | text: Str {
  stop      | "."
  comma     | ","
  semicolon | ";"
  question  | "?"
}

data Leaf { form: Form, pause: Pause }
type Leaves = List<Leaf> where it.size <= 4

// A letter with a Roman list under it is typed plainly.
data Letter { leaf: Leaf, romans: Leaves, word: Word }
type Letters = List<Letter> where 1 <= it.size <= 5

data End { mark: Text, word: Text = "" }

// How each item of a list is typed to end, if the list as a whole has this ending.
fn typed_ends(leaves: [Leaf], word: Word, whole: End) -> List<End> {
  List.filled_by(leaves.size, at => {
    if at == leaves.size - 1 { return whole }
    End { mark: leaves[at].pause.text, word: if at == leaves.size - 2 { word.text } else { "" } }
  })
}

// The last item that's left ends as the whole list did, and the one before has the joining word.
fn closed_ends(leaves: [Leaf], word: Str, left: [Int], whole: End) -> List<End> {
  List.filled_by(left.size, at => {
    if at == left.size - 1 { return whole }
    End { mark: leaves[left[at]].pause.text, word: if at == left.size - 2 { word } else { "" } }
  })
}

fn letter_number(at: Int) -> Text { "({"abcde"[at..at + 1]})" }
fn roman_number(at: Int) -> Text { "({["i", "ii", "iii", "iv"][at]})" }

fn typed(form: Form, number: Str, end: End) -> Text {
  form.source.replace("E", "{end.mark}{end.word}").replace("N", number).replace("W", "Fish")
}

fn source_of(letters: [Letter], word: Word, last: Last) -> Text {
  var lines: List<Text> = ["1. It covers:"]
  for at, end in typed_ends(letters.map(it => it.leaf), word, End { mark: last.text }) {
    letter = letters[at]
    if letter.romans.is_empty() {
      lines.push(typed(letter.leaf.form, letter_number(at), end))
      continue
    }

    lines.push("{letter_number(at)} These:")
    for index, roman_end in typed_ends(letter.romans, letter.word, end) {
      lines.push(typed(letter.romans[index].form, roman_number(index), roman_end))
    }
  }

  (lines + ["Unless lost."]).join("\n")
}

data Switches { marks: Bool, renumbers: Bool }

fn is_shown(form: Form, switches: Switches) -> Bool {
  form.status == :kept or (form.status == :open and switches.marks)
}

fn shown(form: Form, number: Str, end: End) -> Text {
  start = match form {
    :open_and_number => "[…]"
    :open => "{number} […]"
    else => "{number} Fish"
  }

  "{start}{end.mark}{end.word}"
}

fn count_before(forms: [Form], at: Int, switches: Switches) -> Int {
  if switches.renumbers { forms[..at].count(it => it.status != :lost) } else { at }
}

fn indexes(size: Int) -> List<Int> { List.filled_by(size, at => at) }

fn model_romans(letter: Letter, whole: End, switches: Switches) -> List<Text> {
  forms = letter.romans.map(it => it.form)
  left = indexes(forms.size).filter(at => is_shown(forms[at], switches))
  word = if forms.size > 1 and forms[forms.size - 2].has_word { letter.word.text } else { "" }
  ends = closed_ends(letter.romans, word, left, whole)
  indexes(left.size).map(at => {
    shown(forms[left[at]], roman_number(count_before(forms, left[at], switches)), ends[at])
  })
}

fn model(letters: [Letter], word: Word, last: Last, switches: Switches) -> List<Text> {
  forms = letters.map(it => if it.romans.is_empty() { it.leaf.form } else { Form.plain })
  left = indexes(forms.size).filter(at => is_shown(forms[at], switches))
  has_word = forms.size > 1
    and (letters[forms.size - 2].romans.last()?.form else forms[forms.size - 2]).has_word
  ends = closed_ends(letters.map(it => it.leaf), if has_word { word.text } else { "" }, left, End {
    mark: last.text,
  })

  var lines: List<Text> = ["1. It covers:"]
  for index, at in left {
    number = letter_number(count_before(forms, at, switches))
    romans = model_romans(letters[at], ends[index], switches)
    if letters[at].romans.is_empty() {
      lines.push(shown(forms[at], number, ends[index]))
    } else {
      lines.push("{number} These:{if romans.is_empty() { ends[index].word } else { "" }}")
      lines.extend(romans)
    }
  }

  lines + ["Unless lost."]
}

test "lists close up as a plain model does" (
  letters: Letters,
  word: Word,
  last: Last,
  switches: Switches,
) {
  source = source_of(letters, word, last)
  paragraphs = paragraphs_of(source, :everyone, switches.marks, switches.renumbers)
  expect paragraphs.map(it => it.plain_text()) == model(letters, word, last, switches)
}
