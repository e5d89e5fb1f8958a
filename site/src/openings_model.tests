// Draws clauses with lettered lists under them, and checks against a plain model that no item comes
// to stand in another clause's list, unless it was typed to run on.
import ./helpers { paragraphs_of }

type Status = kept | lost | open

// N is the clause's number. A line that's `left` has lost its number, but still parts two lists.
table Opening  | source: Str                                  | status: Status | left: Str {
  plain        | "N. These:"                                  | :kept          | ""
  rival_taken  | `[N. These: {+A +B +C} | N. Those:]`         | :kept          | ""
  undecided    | "[N. These:]"                                | :open          | ""
  struck       | `[N. These: {-A -B -C}]`                     | :lost          | ""
  colon_left   | `[N. These {-A -B -C}]:`                     | :lost          | ""
  no_text      | `[N. These: | {+A +B +C}]`                   | :lost          | ""
  both_struck  | `[N. These: {-A -B -C} | N. Or: {-A -B -C}]` | :lost          | ""
  words_left   | `[N. If lost, {-A -B -C}] these:`            | :lost          | "These:"
  rival_before | `[Also: {+A +B +C} | N. These:]`             | :lost          | "Also:"
  rival_after  | `[N. These: | Also: {+A +B +C}]`             | :lost          | "Also:"
}

// Each ends in a semicolon, so closing up its list changes nothing.
table Item    | source: Str                    | status: Status {
  plain       | "N Fish;"                      | :kept
  carried     | `[N Fish; {+A +B +C}]`         | :kept
  struck      | `[N Fish; {-A -B -C}]`         | :lost
  emptied     | `N [Fish {-A -B -C}];`         | :lost
  undecided   | "[N Fish];"                    | :open
  rivals_open | "[N Fish | N Cod];"            | :open
  rival_taken | `[N Cod | N Fish {+A +B +C}];` | :kept
}

type Items = List<Item> where it.size <= 2

// A list that `runs_on` is typed from (c), and any other from (a).
data Clause { opening: Opening, items: Items, runs_on: Bool }
type Clauses = List<Clause> where it.size <= 4

fn letter(at: Int) -> Text { "({"abcdefgh"[at..at + 1]})" }

fn typed_letter(clause: Clause, at: Int) -> Text { letter(at + 2 * Int(clause.runs_on)) }

fn source_of(clauses: [Clause]) -> Text {
  var lines = List<Text>()
  for number, clause in clauses {
    lines.push(clause.opening.source.replace("N", "{number + 1}"))
    for at, item in clause.items {
      lines.push(item.source.replace("N", typed_letter(clause, at)))
    }
  }

  lines.join("\n")
}

fn model(clauses: [Clause], has_marks: Bool, renumbers: Bool) -> List<Text> {
  var lines = List<Text>(), clause_count = 0, item_count = 0

  // Whether a list comes before, and whether the next item is of one that should be apart from it.
  var follows_list = false, is_apart = false, mark_at: Int? = none
  for number, clause in clauses {
    opening = clause.opening
    if opening.status != :lost {
      (clause_count, item_count) = (clause_count + 1, 0)
      (follows_list, is_apart) = (not clause.items.is_empty(), false)
    } else if not clause.runs_on and not clause.items.is_empty() {
      is_apart = true
      mark_at = if follows_list and opening.left.is_empty() { some(lines.size) } else { none }
    }

    match opening.status {
      :kept => lines.push("{if renumbers { clause_count } else { number + 1 }}. These:")
      :open => if has_marks { lines.push("[…]") }
      :lost => if not opening.left.is_empty() { lines.push(opening.left) }
    }

    if not opening.left.is_empty() and not clause.items.is_empty() { follows_list = true }
    for at, item in clause.items {
      if item.status == :lost { continue }
      if is_apart and mark_at is some(line) { lines.insert(line, "[opening removed]") }
      if is_apart { item_count = 0 }
      if item.status == :kept {
        lines.push("{if renumbers { letter(item_count) } else { typed_letter(clause, at) }} Fish;")
      } else if has_marks {
        lines.push("[…];")
      }

      (item_count, follows_list, is_apart) = (item_count + 1, true, false)
    }
  }

  lines
}

test "two lists stay apart, or join, as a plain model says" (
  clauses: Clauses,
  has_marks: Bool,
  renumbers: Bool,
) {
  paragraphs = paragraphs_of(source_of(clauses), :everyone, has_marks, renumbers)
  expect paragraphs.map(it => it.plain_text()) == model(clauses, has_marks, renumbers)
}
