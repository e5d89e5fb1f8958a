// The rules of the room, and what the colors mean.
import widgets/dialog
import ./standing { Standing }

pub view Help() {
  var is_open = false

  <button class="small ghost" on.click={@is_open = true}>"Rules"</button>
  if @is_open {
    <dialog.Dialog aria-label="Rules of procedure" on.close={@is_open = false}>
      <h2>"Rules of procedure"</h2>
      <ol>
        <li>"Text outside brackets is common ground."</li>
        <li>
          "Wording is agreed only when every delegation has accepted it, and all the brackets around it."
        </li>
        <li>"Silence is never support. Nor is it an objection."</li>
        <li>
          "From each bracket, a delegation's clean reading takes what everyone has settled on, or "
          "else its first choice, or else the one wording that it supports. If it opposes every "
          "wording, the bracket goes. Otherwise the bracket is marked undecided."
        </li>
        <li>
          "Type a reference in angle brackets, with the source's numbers: "
          <code>"<Article 5>"</code> ", " <code>"<Article 5, paragraph 2(b)(ii)>"</code> ", "
          <code>"<paragraph 2 of Article 5>"</code> ", "
          <code>"<paragraph 2>"</code> " of this article, " <code>"<subparagraph (b)>"</code>
          " of this clause, or " <code>"<Articles 2, 3 and 5>"</code> "."
        </li>
        <li>
          "Renumber gives a reading consecutive numbers, and its references follow. With it on or "
          "off, a reference is marked if what it names is removed, ambiguous or undecided."
        </li>
      </ol>
      <dl>
        for standing in Standing.all {
          <dt class="is-{standing.name}">{standing.label}</dt>
          <dd>{standing.meaning}</dd>
        }
      </dl>
      <footer><button class="primary" on.click={@is_open = false}>"Close"</button></footer>
    </dialog.Dialog>
  }
}
