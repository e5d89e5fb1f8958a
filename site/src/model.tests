// Draws a treaty as a tree, writes out its source, and compares what's made of that source with
// what a plain walk of the tree gives. The model shares no rule with the real code.
import ./disputes { Rift, ranked, rifts }
import ./draft { Stance }
import ./parser { parse }
import ./pipeline { mended_reading }
import ./prose { plain_text }
import ./reading { Reader }

// One code begins another, so that a tag has to be matched whole.
const codes: List<Text> = ["A", "AB", "B", "Ø", "D2"]

type RoomSize = Int where 0 <= it <= 5

// Random stances would seldom agree, so most of these are at or near a consensus.
type Vote =
  | carried
  | rejected
  | one_objects(u8)
  | all_but(u8, Stance)
  | rejected_but(u8, Stance)
  | mixed([Stance; 5])
  | untagged

type Stroke = word | line_break | open | open_spread | bar(Vote) | close(Vote) | no_text(Vote)

// A bracket that's spread has a line for each alternative, and for each of its two marks.
type Node = word(Text) | line_break | bracket(offers: List<Offer>, is_spread: Bool)

// The stances are by seat.
data Offer { nodes: List<Node>, stances: List<Stance> }

fn stances_of(vote: Vote, size: Int) -> List<Stance> {
  List.filled_by(size, seat => match vote {
    :carried => Stance.supports
    :rejected => :opposes
    :one_objects(odd) => if Int(odd) % size == seat { :opposes } else { :supports }
    :all_but(odd, stance) => if Int(odd) % size == seat { stance } else { :supports }
    :rejected_but(odd, stance) => if Int(odd) % size == seat { stance } else { :opposes }
    :mixed(stances) => stances[seat]
    :untagged => :silent
  })
}

fn drawn(take strokes: List<Stroke>, size: Int) -> List<Node> { draw_nodes(edit strokes, size, 0) }

// Takes strokes off the end until the alternative is over.
fn draw_nodes(edit strokes: List<Stroke>, size: Int, depth: Int) -> List<Node> {
  var nodes = List<Node>()
  while strokes.last() is some(next)
      and (depth == 0 or next is not :bar(_) | :close(_) | :no_text(_)) {
    match strokes.pop() {
      some(:line_break) if not nodes.is_empty() => nodes.push(:line_break)
      some(:open) if depth < 6 =>
        nodes.push(:bracket(draw_offers(edit strokes, size, depth + 1), false))
      some(:open_spread) if depth < 6 =>
        nodes.push(:bracket(draw_offers(edit strokes, size, depth + 1), true))
      else => nodes.push(:word("W{strokes.size}"))
    }
  }

  // A line break at either end of an alternative would only be layout.
  while nodes.last() is some(:line_break) { _ = nodes.pop() }
  nodes
}

fn draw_offers(edit strokes: List<Stroke>, size: Int, depth: Int) -> List<Offer> {
  var offers = List<Offer>()
  loop {
    first = Node.word("V{strokes.size}")
    nodes = draw_nodes(edit strokes, size, depth)
    worded: List<Node> = if nodes.is_empty() { [first] } else { nodes }
    match strokes.pop() else Stroke.close(:carried) {
      :bar(vote) => offers.push(Offer { nodes: worded, stances: stances_of(vote, size) })
      :no_text(vote) => offers.push(Offer { nodes, stances: stances_of(vote, size) })
      :close(vote) => return offers + [Offer { nodes, stances: stances_of(vote, size) }]
      else => panic("only these end an alternative")
    }
  }
}

fn written(nodes: [Node]) -> Text {
  nodes
    .map(node => match node {
      :word(word) => " {word}"
      :line_break => "\n"
      :bracket(offers, false) =>
        " [{offers.map(it => written(it.nodes) + tag_of(it, "")).join(" |")}]"
      :bracket(offers, true) =>
        " [\n{offers.map(it => written(it.nodes) + tag_of(it, `{}`)).join("\n|")}\n]"
    })
    .join("")
}

fn tag_of(offer: Offer, if_silent: Str) -> Text {
  var entries = List<Text>()
  for seat, stance in offer.stances {
    match stance {
      :prefers => entries.push("*{codes[seat]}")
      :supports => entries.push("+{codes[seat]}")
      :opposes => entries.push("-{codes[seat]}")
      :silent => {}
    }
  }

  if entries.is_empty() { if_silent } else { " \{{entries.join(" ")}}" }
}

// Some of the delegations are only named after the text.
fn source_of(nodes: [Node], size: Int, named_first: Int) -> Text {
  roll = codes[..size].map(code => "@{code}")
  split = min(named_first, size)
  (roll[..split] + [written(nodes)] + roll[split..]).join("\n")
}

fn is_for(stance: Stance) -> Bool { stance == :supports or stance == :prefers }

// An open bracket reads "?". With no seat, this is the agreed text.
fn model(nodes: [Node], seat: Int?) -> Text {
  nodes
    .map(node => match node {
      :word(word) => " {word}"
      :line_break => "\n"
      :bracket(offers, false) => model_choice(offers, seat)
      :bracket(offers, true) => "\n{model_choice(offers, seat)}\n"
    })
    .join("")
}

fn model_choice(offers: [Offer], seat: Int?) -> Text {
  if offers[0].stances.is_empty() { return " ?" }
  if offers.filter(it => it.stances.all(is_for)) is [only] { return model(only.nodes, seat) }
  if offers.all(it => it.stances.all(stance => stance == :opposes)) { return "" }
  me = seat else return " ?"
  if offers.filter(it => it.stances[me] == :prefers) is [only] { return model(only.nodes, seat) }
  if offers.filter(it => is_for(it.stances[me])) is [only] { return model(only.nodes, seat) }
  if offers.all(it => it.stances[me] == :opposes) { "" } else { " ?" }
}

fn as_paragraphs(text: Str, mark: Str) -> Text {
  lines = text.replace("?", mark).lines().map(line => line.words().list().join(" "))
  lines.filter(line => not line.is_empty()).join("\n")
}

// In the order that they open.
fn brackets_in(nodes: [Node]) -> List<Node> {
  var found = List<Node>()
  for node in nodes {
    if node is :bracket(_, _) { found.push(node) }
    for offer in offers_of(node) { found.append(brackets_in(offer.nodes)) }
  }

  found
}

fn offers_of(node: Node) -> List<Offer> {
  if node is :bracket(offers, _) { offers } else { [] }
}

test "every reading matches a plain model, in a room of any size" (
  strokes: List<Stroke>,
  size: RoomSize,
  named_first: RoomSize,
) {
  nodes = drawn(strokes, size)
  draft = parse(source_of(nodes, size, named_first))
  expect draft.delegations.map(it => it.code) == codes[..size]
  expect mended_reading(draft, :everyone).map(plain_text)
    == as_paragraphs(model(nodes, none), "[…]")
  expect mended_reading(draft, :everyone, marks_open_points: false).map(plain_text)
    == as_paragraphs(model(nodes, none), "")
  for seat in 0..size {
    expect mended_reading(draft, Reader.delegation(codes[seat])).map(plain_text)
      == as_paragraphs(model(nodes, seat), "[undecided]")
  }
}

test "a holdup's words are those that its alternative would add to the agreed text" (
  strokes: List<Stroke>,
  size: RoomSize,
) {
  nodes = drawn(strokes, size)
  brackets = brackets_in(nodes).map(offers_of)
  for holdup in ranked(parse(source_of(nodes, size, size))).flat_map(it => it.holdups) {
    offer = brackets[holdup.branch.bracket][holdup.branch.alternative]
    expect holdup.words == words_of(offer)
  }
}

fn words_of(offer: Offer) -> Int {
  as_paragraphs(model(offer.nodes, none), "").words().list().size
}

// The seat of a lone backer, whether it objects, and the words that it's ranked by.
fn model_backer(offers: [Offer], around: [Offer], size: Int) -> (Int, Bool, Int)? {
  seats = List.filled_by(size, seat => seat)
  [last] = seats.filter(seat => offers.any(it => it.stances[seat] != :opposes)) else return none
  others = seats.filter(seat => seat != last)
  if others.is_empty() or not others.all(seat => around.all(it => is_for(it.stances[seat]))) {
    return none
  }

  if offers.filter(it => is_for(it.stances[last])).map(words_of).max() is some(words) {
    return (last, true, words)
  }

  words = try offers.filter(it => it.stances[last] == :silent).map(words_of).max()
  (last, around.any(it => it.stances[last] == :opposes), words)
}

test "a lone backer is named, headed and ranked as a plain model says" (
  strokes: List<Stroke>,
  size: RoomSize,
) {
  nodes = drawn(strokes, size)
  brackets = brackets_in(nodes).map(offers_of)
  draft = parse(source_of(nodes, size, size))
  for dispute in ranked(draft) {
    within = draft.brackets[dispute.bracket].within
    around = within.map(it => brackets[it.bracket][it.alternative])
    is_in_tie = within.any(it => brackets[it.bracket].count(offer => offer.stances.all(is_for)) > 1)
    named = dispute.holdups.filter(it => it.outcome == :deletion)
    if not is_in_tie and model_backer(brackets[dispute.bracket], around, size) is some(backer) {
      (seat, objects, words) = backer
      expect named.map(it => (it.holdout.code, it.words)) == [(codes[seat], words)]
      expect dispute.obstacle == if objects { :one_objector } else { :one_silent }
      expect dispute.words() == words
    } else {
      expect named.is_empty()
    }
  }
}

test "a rift counts the open brackets where one side accepts what the other opposes" (
  strokes: List<Stroke>,
  size: RoomSize,
) {
  nodes = drawn(strokes, size)
  brackets = brackets_in(nodes).map(offers_of)
  draft = parse(source_of(nodes, size, size))
  open = ranked(draft)
  var expected = List<Rift>()
  for other in 0..size {
    for one in 0..other {
      count = open.count(dispute => brackets[dispute.bracket].any(offer => {
        pair = [offer.stances[one], offer.stances[other]]
        pair.any(is_for) and pair.has(:opposes)
      }))

      if count > 0 { expected.push(Rift { one, other, count }) }
    }
  }

  expect rifts(draft, open) == expected.sorted_by(it => (-it.count, it.one, it.other))
}

test "what a click selects is the whole of its bracket, and no more" (
  strokes: List<Stroke>,
  size: RoomSize,
) {
  nodes = drawn(strokes, size)
  source = source_of(nodes, size, size)
  expect parse(source).brackets.map(it => "{source[it.span.start..it.span.end]}")
    == brackets_in(nodes).map(it => "{written([it]).trim_start()}")
}
