// The colored discs by which delegations are known all over the page.
import ./desk
import ./draft { Branch, Stance }
import ./initials { initials_of }

live codes = desk.room.map(seat => seat.code)
live lettering = Map.of(@codes, code => (code, "{initials_of(code, @codes)}"))

pub fn color_of(seat: Int) -> HtmlName { "seat-{seat % 8 + 1}" }

// The letters are drawn by the style sheet, so that they aren't copied along with the treaty's
// text.
pub view Flag(seat: Int, code: Str, stance: Stance = :supports) {
  <span class="flag {color_of(seat)} is-{stance.name}" data-initial={@lettering.get(code)}></span>
}

pub view Tally(branch: Branch) {
  live stances = desk.room.map(seat => (seat, desk.draft.alternative(branch).stance(seat.code)))
  live summary = @stances.map(((seat, stance)) => "{seat.name} {stance.label}").join(", ")

  <span class="tally" role="img" aria-label={@summary} data-tip={@summary}>
    for seat, (delegation, stance) in @stances key seat {
      <Flag seat={seat} code={delegation.code} stance={stance}/>
    }
  </span>
}
