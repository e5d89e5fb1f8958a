// The preview: the full draft, the agreed text, or one delegation's clean reading.
import icons { Icon }
import extra/diff_view
import extra/prose_diff
import widgets/tabs
import widgets/toasts
import ./count { flawed_references }
import ./desk
import ./draft { Delegation, Stance }
import ./flags { Flag }
import ./full_draft { full_draft }
import ./paper { Paper }
import ./pipeline { reading_for_page }
import ./prose { Paragraph, plain_text }
import ./reading { Reader }
import ./selection

table Mode | label: Str {
  full     | "Full draft"
  agreed   | "Agreed text"
  reading  | "Clean reading"
}

var mode = Mode.full
var marks_open_points = true
var renumbers = false
var reader_code = ""
var rival_code = ""

// If the chosen delegation leaves the draft, the first one takes its place.
live reader = desk.room.first_where(it => it.code == @reader_code) else desk.room.first()

live others = desk.room.filter(it => it != @reader)

live rival = if @mode == :reading {
  @others.first_where(it => it.code == @rival_code)
} else {
  none
}

live paragraphs: List<Paragraph>? = match @mode {
  :full => full_draft(desk.draft)
  :agreed => reading_for(:everyone)
  :reading if @reader is some(reader) => reading_for(:delegation(reader.code))
  :reading => List<Paragraph>()
}

fn reading_for(chosen: Reader) -> List<Paragraph>? {
  reading_for_page(desk.draft, chosen, marks_open_points: @marks_open_points, renumbers: @renumbers)
}

// This goes wherever the text does, so that one delegation's wishes can't pass for the treaty.
live caption: Text = match @mode {
  :full => "Negotiating draft"
  :agreed if @marks_open_points or desk.disputes.is_empty() => "As agreed by all"
  :agreed => "As agreed by all, with open brackets left out"
  :reading => "As preferred by {@reader?.name else "nobody"}"
}

action copy_text() {
  skip if running

  text = plain_text(@paragraphs else return)
  if await Clipboard.write("({@caption})\n{text}") {
    toasts.show("Copied.", kind: :success)
  } else {
    toasts.show("This browser wouldn't copy it.", kind: :error)
  }
}

pub view Preview() {
  <section class="pane preview" aria-label="Preview">
    <header>
      <tabs.Tabs
        id="mode"
        aria-label="Version"
        items={Mode.all}
        selected={@mode}
        on.select={@mode = value}
      >
        view label(mode) { {mode.label} }
      </tabs.Tabs>
      if @mode != :full and @rival is none {
        <button
          class="small ghost icon"
          aria-label="Copy"
          data-tip="Copy"
          disabled={@paragraphs is none}
          on.click={copy_text()}
        >
          <Icon name={icons.clipboard_copy}/>
        </button>
      }
      <button
        class="small ghost icon"
        aria-label="Print"
        data-tip="Print"
        on.click={Window.print()}
      >
        <Icon name={icons.printer}/>
      </button>
    </header>
    <div class="options"><Options/></div>
    <tabs.Panel id="mode" class="pane-body sheets">
      if @paragraphs is some(paragraphs) {
        <FlawedReferences paragraphs={paragraphs}/>
        <article class="paper">
          <header>
            <span class="caption">{@caption}</span>
            if @mode == :reading and not @others.is_empty() { <RivalPicker/> }
          </header>
          if @rival is some(rival) {
            <Comparison ours={paragraphs} rival={rival}/>
          } else {
            <Paper paragraphs={paragraphs}/>
          }
        </article>
      } else {
        <p class="empty">"There's no clean text until the mistakes in the source are mended."</p>
      }
    </tabs.Panel>
  </section>
}

view FlawedReferences(paragraphs: [Paragraph]) {
  live flawed = flawed_references(paragraphs, desk.draft)

  if @flawed.is_empty() { return }
  <section class="to-mend" aria-label="Marked references">
    <h3>"{@flawed.size.with_noun("reference", "references")} to mend in this reading"</h3>
    <ul>
      for reference in @flawed {
        <li>
          <button class="plain" on.click={selection.select_token(reference.token)}>
            <span class="danger">{reference.text}</span>
            if not reference.address.is_empty() {
              " " <span class="muted">"typed in {reference.address}"</span>
            }
          </button>
        </li>
      }
    </ul>
  </section>
}

view Options() {
  match @mode {
    :full => <Legend/>
    :agreed => {
      <label>
        <input type="checkbox" role="switch" checked={edit @marks_open_points}/>
        "Mark the open brackets"
      </label>
      if not @marks_open_points {
        <span class="warning">"What's left out may change the meaning."</span>
      }
    }
    :reading => <Readers/>
  }
  if @mode != :full {
    <label><input type="checkbox" role="switch" checked={edit @renumbers}/>"Renumber"</label>
  }
}

view Legend() {
  example = desk.room.first() else return

  for stance in Stance.all {
    <span class="key"><Flag seat={0} code={example.code} stance={stance}/>{stance.label}</span>
  }
}

view Readers() {
  for seat, delegation in desk.room {
    <button
      class="small ghost"
      aria-pressed={delegation == @reader}
      on.click={@reader_code = delegation.code}
    >
      <Flag seat={seat} code={delegation.code}/>
      {delegation.name}
    </button>
  }
  if @reader is none { "Name a delegation first, with a line such as @KOR Korvath." }
}

view RivalPicker() {
  <select aria-label="Compare with" value={@rival?.code else ""} on.change={@rival_code = value}>
    <option value="">
      if @rival is none { "Compare with…" } else { "No comparison" }
    </option>
    for other in @others { <option value={other.code}>{other.name}</option> }
  </select>
}

view Comparison(ours: [Paragraph], rival: Delegation) {
  live theirs = reading_for(:delegation(rival.code)) else []

  <div class="comparison">
    <p class="muted">"{rival.name} would " <del>"strike out"</del> " and " <ins>"add"</ins> ":"</p>
    <diff_view.Prose
      before={ours.map(for_comparing)}
      after={@theirs.map(for_comparing)}
      whole_text={true}
    />
  </div>
}

fn for_comparing(paragraph: Paragraph) -> prose_diff.Paragraph {
  prose_diff.Paragraph {
    kind: if paragraph.style is :title | :heading { :heading(3) } else { :paragraph },
    spans: [prose_diff.Span { text: paragraph.plain_text() }],
  }
}
