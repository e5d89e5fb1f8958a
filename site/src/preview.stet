// The preview: the full draft, the agreed text, or one delegation's clean reading.
import widgets/tabs
import ./desk
import ./draft { Stance }
import ./flags { Flag }
import ./paper { Paper }
import ./prose { Paragraph }
import ./typeset

table Mode | label: Str {
  full     | "Full draft"
  agreed   | "Agreed text"
  reading  | "Clean reading"
}

var mode = Mode.full
var marks_open_points = true
var reader_code = ""

// If the chosen delegation leaves the draft, the first one takes its place.
live reader = desk.draft.delegations.first_where(it => it.code == @reader_code)
  else desk.draft.delegations.first()

live paragraphs: List<Paragraph>? = match @mode {
  :full => typeset.full_draft(desk.draft)
  :agreed => typeset.clean(desk.draft, :everyone, marks_open_points: @marks_open_points)
  :reading if @reader is some(reader) => typeset.clean(desk.draft, :delegation(reader.code))
  :reading => List<Paragraph>()
}

pub view Preview() {
  <section class="pane preview" aria-label="Preview">
    <header>
      <tabs.Tabs
        id="mode"
        aria-label="Version"
        items={Mode.all}
        selected={@mode}
        on.select={@mode = value}
      >
        view label(mode) { {mode.label} }
      </tabs.Tabs>
    </header>
    <div class="options"><Options/></div>
    <tabs.Panel id="mode" class="pane-body sheets">
      if @paragraphs is some(paragraphs) {
        <Paper paragraphs={paragraphs}/>
      } else {
        <p class="empty">"There's no clean text until the mistakes in the source are mended."</p>
      }
    </tabs.Panel>
  </section>
}

view Options() {
  match @mode {
    :full => <Legend/>
    :agreed => {
      <label>
        <input type="checkbox" role="switch" checked={edit @marks_open_points}/>
        "Mark the open brackets"
      </label>
      if not @marks_open_points {
        <span class="warning">"What's left out may change the meaning."</span>
      }
    }
    :reading => <Readers/>
  }
}

view Legend() {
  example = desk.draft.delegations.first() else return

  for stance in Stance.all {
    <span class="key"><Flag seat={0} code={example.code} stance={stance}/>{stance.label}</span>
  }
}

view Readers() {
  for seat, delegation in desk.draft.delegations {
    <button
      class="small ghost"
      aria-pressed={delegation == @reader}
      on.click={@reader_code = delegation.code}
    >
      <Flag seat={seat} code={delegation.code}/>
      {delegation.name}
    </button>
  }
  if @reader is none { "Name a delegation first, with a line such as @KOR Korvath." }
}
