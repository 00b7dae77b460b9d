import icons { Icon }
import site
import ./shelf
import ./speaker { BrowserSpeaker, Speaker }
import ./welcome { Welcome }
import ./workspace { Workspace }

with Speaker = BrowserSpeaker {}

const config = site.Config { base: "./" }

view Page() {
  <div class="app" on.keydown={if shelf.open_plate is not none { workspace.press_key(event) }}>
    <header class="masthead">
      <span class="name"><Icon name={icons.hammer}/>"Boiler Stay Sounding"</span>
    </header>
    <main>
      if shelf.open_plate is some(plate) {
        <Workspace plate={plate} key={shelf.open_id}/>
      } else if not shelf.is_loading {
        <Welcome/>
      }
    </main>
  </div>
}
