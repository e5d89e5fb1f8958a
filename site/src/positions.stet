// The card for the selected bracket, where stances can be recorded without typing a tag.
import icons { Icon }
import widgets/menus
import ./desk
import ./draft { Branch, Delegation, Stance }
import ./edits
import ./flags { Flag }
import ./selection

pub view Positions(bracket: Int) {
  found = desk.draft.brackets.get(bracket) else return
  standing = desk.standings[bracket]

  <section class="positions" aria-label="Positions">
    <header>
      <h3>"Bracket {bracket + 1}"</h3>
      <span class="badge is-{standing.name}">{standing.label}</span>
      <button class="small ghost" on.click={add_alternative(bracket)}>
        <Icon name={icons.plus}/>"Add alternative"
      </button>
    </header>
    <p class="muted" role="status">{standing.meaning}</p>
    for alternative in 0..found.alternatives.size {
      branch = Branch { bracket, alternative }
      <div class="alternative">
        <span class="excerpt">{desk.excerpt(branch)}</span>
        <div class="seats">
          for delegation in desk.room {
            <StanceMenu branch={branch} delegation={delegation}/>
          }
        </div>
      </div>
    }
  </section>
}

view StanceMenu(branch: Branch, delegation: Delegation) {
  seat = desk.room.find(delegation) else return
  current = desk.draft.alternative(branch).stance(delegation.code)

  <menus.Menu
    class="small seat"
    aria-label="{delegation.name} {current.label}: alternative {branch.alternative + 1}"
  >
    view label() {
      <Flag seat={seat} code={delegation.code} stance={current}/>
      {delegation.code}
    }
    for stance in Stance.all {
      <menus.RadioItem
        checked={stance == current}
        on.click={record(branch, delegation.code, stance)}
      >
        <Flag seat={seat} code={delegation.code} stance={stance}/>
        "{delegation.name} {stance.label}"
      </menus.RadioItem>
    }
  </menus.Menu>
}

fn record(branch: Branch, code: Str, stance: Stance) {
  selection.hold(branch.bracket)
  desk.rewrite(edits.with_stance(desk.source, branch, code, stance))
}

fn add_alternative(bracket: Int) {
  selection.apply(edits.with_alternative(desk.source, bracket))
}
