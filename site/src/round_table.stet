// The delegations around a table, with a line between each two that are at odds.
import ./desk
import ./disputes { Rift }
import ./draft { Delegation }
import ./flags { color_of }

const full_turn = 6.283185307179586

// With more lines than this, their numbers would cover each other.
const most_numbered_lines = 15

var picked_codes: List<Text> = []

// The one or two delegations to which the list of disputes is narrowed.
pub live picked = desk.room.filter(seat => @picked_codes.has(seat.code))

live rifts = disputes.rifts(desk.draft, desk.disputes)
live lit = @rifts.filter(rift => @picked.all(seat => ends_of(rift).has(seat)))

fn ends_of(rift: Rift) -> List<Delegation> { [desk.room[rift.one], desk.room[rift.other]] }

fn names_of(seats: [Delegation]) -> Text { seats.map(seat => seat.name).join(" and ") }

// A third pick starts a new pair.
fn toggle(code: Str) {
  codes = @picked.map(seat => seat.code)
  @picked_codes = if codes.has(code) {
    codes.filter(other => other != code)
  } else if codes is [first] {
    [first, code]
  } else {
    [code]
  }
}

// Where a seat is, in percent of the drawing's width and height.
fn place_of(seat: Int) -> (F64, F64) {
  angle = full_turn * F64(seat) / F64(desk.room.size)
  (50.0 + 40.0 * angle.sin(), 50.0 - 42.0 * angle.cos())
}

pub view RoundTable() {
  <figure>
    <div class="room" class.crowded={desk.room.size > 6}>
      <svg aria-hidden="true">
        <ellipse cx="50%" cy="50%" rx="40%" ry="42%"/>
        for at, rift in @rifts key at { <RiftLine rift={rift}/> }
      </svg>
      if @lit.size <= most_numbered_lines {
        for at, rift in @lit key at { <RiftCount rift={rift}/> }
      }
      for seat, delegation in desk.room { <Seat seat={seat} delegation={delegation}/> }
    </div>
    <figcaption><Caption/></figcaption>
  </figure>
}

view RiftLine(rift: Rift) {
  ((x1, y1), (x2, y2)) = (place_of(rift.one), place_of(rift.other))
  depth = F64(rift.count) / F64(@rifts.first()?.count else rift.count)

  <line
    x1="{x1}%"
    y1="{y1}%"
    x2="{x2}%"
    y2="{y2}%"
    stroke-width={1.0 + 5.0 * depth * depth}
    class.lit={@lit.has(rift)}
  />
}

view RiftCount(rift: Rift) {
  ((x1, y1), (x2, y2)) = (place_of(rift.one), place_of(rift.other))

  // The lines straight across the table all have the same middle.
  along = if (rift.other - rift.one) * 2 == desk.room.size { 0.37 } else { 0.5 }
  label = "{names_of(ends_of(rift))}: {rift.count.with_noun("dispute", "disputes")}"

  <span
    class="count"
    role="img"
    aria-label={label}
    data-tip={label}
    style.left="{x1 + (x2 - x1) * along}%"
    style.top="{y1 + (y2 - y1) * along}%"
  >
    "{rift.count}"
  </span>
}

view Seat(seat: Int, delegation: Delegation) {
  (x, y) = place_of(seat)

  <button
    class="plain placard {color_of(seat)}"
    style.left="{x}%"
    style.top="{y}%"
    aria-label="Disputes of {delegation.name}"
    aria-pressed={@picked.has(delegation)}
    data-tip={delegation.name}
    on.click={toggle(delegation.code)}
  >
    {delegation.code}
  </button>
}

view Caption() {
  if @picked.is_empty() {
    "Who is at odds with whom. Pick one or two."
  } else {
    <strong>
      if @picked is [one] { "{one.name} and any other" } else { "{names_of(@picked)}" }
    </strong>
    <button class="link" on.click={@picked_codes = []}>"Show all"</button>
  }
}
