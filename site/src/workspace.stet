// The three panes, side by side or, in a narrow window, one at a time.
import extra/panes { Pane, Panes }
import extra/panes/sizes { Pixels }
import widgets/tabs
import ./agenda { Agenda }
import ./preview { Preview }
import ./source { Source }

table Region | label: Str {
  source     | "Edit"
  preview    | "Read"
  agenda     | "Disputes"
}

// These are in the order of Region's cases.
live layout = [
  Pane { label: "Editor", size: share_of_window(30), least: 280 },
  Pane { label: "Preview", least: 380 },
  Pane { label: "Disputes", size: share_of_window(25), least: 280 },
]

const narrow_window = "screen and (max-width: 999px)"

var is_narrow = Window.matches_media(narrow_window)
var window_width = Window.size().0
var in_front = Region.preview

task follow_window {
  loop {
    await Window.wait_for(["resize"])
    @window_width = Window.size().0
    @is_narrow = Window.matches_media(narrow_window)
  }
}

fn share_of_window(percent: Int) -> Pixels? { Pixels.of(@window_width * percent / 100) }

pub fn show_source() { @in_front = :source }

pub view Workspace() {
  if @is_narrow {
    <main class="one-at-a-time">
      <tabs.Panel id="part" class="deck">
        // They all stay drawn, so that each keeps its place.
        for region in Region.all {
          <div class="layer" class.behind={region != @in_front}><Content region={region}/></div>
        }
      </tabs.Panel>
      <tabs.Tabs
        id="part"
        class="switcher"
        aria-label="Panes"
        items={Region.all}
        selected={@in_front}
        on.select={@in_front = value}
      >
        view label(region) { {region.label} }
      </tabs.Tabs>
    </main>
  } else {
    <main>
      <Panes panes={@layout}>
        view pane(index) { <Content region={Region.all[index]}/> }
      </Panes>
    </main>
  }
}

view Content(region: Region) {
  match region {
    :source => <Source/>
    :preview => <Preview/>
    :agenda => <Agenda/>
  }
}
