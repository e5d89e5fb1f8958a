// The list of what remains disputed, with the disputes that are nearest to agreement first.
import icons { Icon }
import ./desk
import ./round_table { RoundTable }
import ./disputes { Dispute, Holdup, Obstacle, Outcome }
import ./draft { Branch }
import ./flags { Tally }
import ./outline { address_of_bracket }
import ./selection

table heading_for(obstacle: Obstacle) -> Str {
  :one_objector => "Held up by one objector"
  :one_silent   => "Waiting for one answer"
  :tie          => "Two wordings suit everyone"
  :several      => "Further from agreement"
}

table verb_for(is_objection: Bool, outcome: Outcome) -> Str {
  true  | :agreement => "objects"
  true  | :deletion  => "objects to deletion"
  false | _          => "is silent"
}

live shown = desk.disputes.filter(dispute => {
  disputes.divides(desk.draft.brackets[dispute.bracket], round_table.picked, desk.room)
})

pub view Agenda() {
  <section class="pane" aria-label="Disputes">
    <header><h2>"Still disputed"</h2></header>
    <div class="pane-body">
      if not desk.draft.problems.is_empty() {
        <p class="empty">
          "The disputes can't be counted until the mistakes in the source are mended."
        </p>
      } else if desk.draft.brackets.is_empty() {
        <p class="empty">"Nothing is in brackets. Put disputed wording between [ and ]."</p>
      } else if desk.disputes.is_empty() {
        <p class="empty success">
          <Icon name={icons.gavel}/>"Every bracket is settled. It is so decided."
        </p>
      } else {
        if desk.room.is_empty() {
          <p class="empty">"Nobody is at the table. Add a line such as @KOR Korvath."</p>
        } else {
          <RoundTable/>
        }
        if @shown.is_empty() { <p class="empty">"No open bracket divides them."</p> }
        for obstacle in Obstacle.all { <Group obstacle={obstacle}/> }
      }
    </div>
  </section>
}

view Group(obstacle: Obstacle) {
  live listed = @shown.filter(dispute => dispute.obstacle == obstacle)

  if @listed.is_empty() { return }
  <section class="group by-{obstacle.name}">
    <h3>{heading_for(obstacle)} <span class="badge">"{@listed.size}"</span></h3>
    if obstacle == :one_objector {
      <p class="muted">"Ranked by the words that one yes would settle."</p>
    }
    <ol>
      for dispute in @listed { <li><Entry dispute={dispute}/></li> }
    </ol>
  </section>
}

view Entry(dispute: Dispute) {
  bracket = desk.draft.brackets.get(dispute.bracket) else return
  address = address_of_bracket(desk.draft, dispute.bracket)

  <button
    class="plain dispute"
    aria-current={selection.bracket == dispute.bracket}
    on.click={selection.select_bracket(dispute.bracket)}
  >
    <span class="reference">"[{dispute.bracket + 1}]"</span>
    <span class="details">
      if not address.is_empty() { <span class="address">{address}</span> }
      for at, holdup in dispute.holdups key at {
        <Headline holdup={holdup}/>
        <Excerpt branch={holdup.branch}/>
      }
      if dispute.holdups.is_empty() {
        for alternative in 0..bracket.alternatives.size {
          <Excerpt branch={Branch { bracket: dispute.bracket, alternative }}/>
        }
      }
    </span>
  </button>
}

view Headline(holdup: Holdup) {
  <span class="line">
    <strong>"{holdup.holdout.name} {verb_for(holdup.is_objection, holdup.outcome)}"</strong>
    <small class="muted">{holdup.words.with_noun("word", "words")}</small>
  </span>
}

view Excerpt(branch: Branch) {
  <span class="line">
    <span class="excerpt">{desk.excerpt(branch)}</span>
    <Tally branch={branch}/>
  </span>
}
