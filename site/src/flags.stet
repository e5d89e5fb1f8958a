// The colored discs by which delegations are known all over the page.
import ./draft { Alternative, Delegation, Stance }

pub fn color_of(seat: Int) -> HtmlName { "seat-{seat % 8 + 1}" }

// The initial is drawn by the style sheet, so that it isn't copied along with the treaty's text.
pub view Flag(seat: Int, code: Str, stance: Stance = :supports) {
  <span class="flag {color_of(seat)} is-{stance.name}" data-initial={code.first_chars(1)}></span>
}

pub view Tally(alternative: Alternative, room: [Delegation]) {
  live summary = alternative.roll_call(room)

  <span class="tally" role="img" aria-label={@summary} data-tip={@summary}>
    for seat, delegation in room {
      <Flag seat={seat} code={delegation.code} stance={alternative.stance(delegation.code)}/>
    }
  </span>
}
