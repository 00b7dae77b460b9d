import icons { Icon }
import site
import ./draft { Draft }
import ./plate_list { PlateList }
import ./setup { Setup }
import ./shelf
import ./speaker { BrowserSpeaker, Speaker }
import ./welcome { Welcome }
import ./workspace { Workspace }

with Speaker = BrowserSpeaker {}

const config = site.Config { base: "./" }

// While a plate is being set up, this is what its form started from.
var setting_up: Draft? = none

live is_at_work = @setting_up is none and shelf.open_plate is not none

view Page() {
  <div class="app" on.keydown={if @is_at_work { workspace.press_key(event) }}>
    <header class="masthead">
      <span class="name"><Icon name={icons.hammer}/>"Boiler Stay Sounding"</span>
      if @is_at_work {
        <button class="ghost" on.click={shelf.close()}>"All plates"</button>
      }
    </header>
    <main>
      if @setting_up is some(start) {
        <Setup start={start} on.close={@setting_up = none}/>
      } else if shelf.open_plate is some(plate) {
        <Workspace plate={plate} key={shelf.open_id}/>
      } else if not shelf.is_loading {
        <PlateList/>
        <Welcome on.set_up={@setting_up = Draft(:left_side)}/>
      }
    </main>
  </div>
}
