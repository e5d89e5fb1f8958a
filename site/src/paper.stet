// Draws typeset paragraphs as a page of the treaty.
import ./desk
import ./selection
import ./flags { Tally }
import ./prose { Paragraph, Run }

pub view Paper(paragraphs: [Paragraph]) {
  for at, paragraph in paragraphs key at {
    match paragraph.style {
      :title => <h2><Runs runs={paragraph.runs}/></h2>
      :heading => <h3><Runs runs={paragraph.runs}/></h3>
      :plain | :clause | :item | :bullet => <p class="as-{paragraph.style.name}">
        <Runs runs={paragraph.runs}/>
      </p>
    }
  }
  if paragraphs.is_empty() { <div class="empty">"There's no text to show here yet."</div> }
}

view Runs(runs: [Run]) {
  for at, run in runs key at {
    if run.bracket is some(bracket) {
      <Bracketed run={run} bracket={bracket}/>
    } else {
      <span class.label={run.role == :label} class.marked={run.role is :flawed(_) | :lost_opening}>
        {run.text}
      </span>
    }
  }
  for at, run in runs key at {
    if run.was is some(number) { " " <small class="was">"was {number}"</small> }
  }
}

view Bracketed(run: Run, bracket: Int) {
  standing = desk.standings.get(bracket) else return

  // The click is a shortcut for a pointer. With a keyboard, the caret selects a bracket.
  <span
    role="presentation"
    class="bracketed is-{standing.name}"
    class.selected={selection.covers(bracket)}
    on.click={selection.select_bracket(bracket)}
    class.struck={run.is_struck}
    class.label={run.role == :label}
    class.marked={run.role is :flawed(_) | :lost_opening}
  >
    match run.role {
      :wording
        | :label
        | :article
        | :reference(_)
        | :flawed(_)
        | :lost_opening
        | :gap => "{run.text}"
      :open => <b data-number={bracket + 1}>{run.text}</b>
      :bar | :close => <b>{run.text}</b>
      :undecided => <mark data-number={bracket + 1}>{run.text}</mark>
      :tag(branch) => <span class="backers">
        <Tally branch={branch}/>
      </span>
    }
  </span>
}
