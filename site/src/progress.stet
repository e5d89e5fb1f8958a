// How far the talks have come: one notch for each bracket, in the draft's order.
import ./desk
import ./selection

pub view ProgressBar() {
  live total = desk.standings.size
  live closed = desk.standings.count(standing => standing.is_closed())

  <div class="progress dark">
    if @total > 0 and desk.draft.problems.is_empty() {
      <p>"{@closed} of {@total.with_noun("bracket", "brackets")} settled"</p>
      <div class="notches">
        for at, standing in desk.standings key at {
          name = "Bracket {at + 1}: {standing.name}"
          // The list of disputes and the caret do this job for the keyboard.
          <button
            class="plain is-{standing.name}"
            tabindex="-1"
            aria-label={name}
            data-tip={name}
            aria-current={selection.bracket == at}
            on.click={selection.select_bracket(at)}
          ></button>
        }
      </div>
    }
  </div>
}
