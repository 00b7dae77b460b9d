// The open plate, with a tab for each part of the job.
import widgets/tabs
import ./plate { Plate }
import ./report { Report }
import ./review_screen { ReviewScreen }
import ./shelf
import ./sound_screen { SoundScreen }
import ./survey { Survey }

table Screen | label: Str {
  sounding   | "Sounding"
  review     | "Both sides"
  report     | "Report"
}

var screen = Screen.sounding
pub live is_at_the_keys = @screen == :sounding

task open_at_the_keys {
  restart on shelf.open_id

  @screen = :sounding
}

// A key is a call only while the cursor is in sight.
pub fn press_key(event: KeyEvent) {
  if @is_at_the_keys { sound_screen.press_key(event) }
}

// A tab that's clicked would otherwise keep the focus, and Enter wouldn't end the row. This is
// called at mouseup, since a touch gives the tab the focus after pointerup, and would take it back.
action return_to_the_keys() {
  restart if running

  await until @is_at_the_keys
  sound_screen.focus_deck()
}

pub view Workspace(plate: Plate) {
  live survey = Survey(plate.sounding)

  // A visit lasts while the plate is on show, however it's left. The browser's Back button can
  // bring a page back from another site without reloading it, so going there ends one too.
  task begin_visits {
    loop {
      shelf.begin_visit()
      await Window.wait_for(["pagehide"])
    }
  }

  // The form or the list that led here may have been scrolled.
  task open_at_the_top { Window.scroll("html", 0, 0) }

  <div class="plate-bar">
    <h1>{plate.title()}</h1>
    <tabs.Tabs
      id="screens"
      aria-label="Screens"
      items={Screen.all}
      selected={@screen}
      on.select={@screen = value}
      on.mouseup={return_to_the_keys()}
    >
      view label(choice) { {choice.label} }
    </tabs.Tabs>
  </div>

  // A click on the drawing leaves the focus on this panel.
  <tabs.Panel
    id="screens"
    class="panel"
    on.keydown.enter={if event.target_is_self { press_key(event) }}
  >
    match @screen {
      :sounding => <SoundScreen plate={plate} survey={@survey} on.report={@screen = :report}/>
      :review => <ReviewScreen plate={plate} survey={@survey}/>
      :report => <Report plate={plate} survey={@survey}/>
    }
  </tabs.Panel>
}
