import icons { Icon }
import site
import storage
import widgets/dialog
import widgets/toasts
import ./draft { Draft }
import ./plate_list { PlateList }
import ./plate_menu { OpenBackup, PlateMenu }
import ./save_warning { SaveWarning }
import ./setup { Setup }
import ./shelf
import ./speaker { BrowserSpeaker, Speaker }
import ./welcome { Welcome }
import ./workspace { Workspace }

with Speaker = BrowserSpeaker {}

const config = site.Config { base: "./" }

claim before shelf.remove(_) { dialog.confirm returned true }

// The plate that this tab is setting up, which is saved so that a reload loses none of it.
live saved_draft = storage.slot<Draft?>("draft", none, area: :tab, shows_notice: false)
live setting_up = @saved_draft.value
live is_at_work = @setting_up is none and shelf.open_plate is not none

// Enter is left to any control that has the focus.
fn press_key(event: KeyEvent) {
  if @is_at_work and (event.key != "Enter" or event.target_is_self) { workspace.press_key(event) }
}

view Page() {
  <div class="app" on.keydown={press_key(event)}>
    <Masthead/>
    <main>
      // The sounding screen has its own place for this, where it doesn't push the keys down.
      if not (@is_at_work and workspace.is_at_the_keys) { <SaveWarning/> }
      if @setting_up is some(start) {
        <Setup start={start} on.change={@saved_draft.set(value)} on.close={@saved_draft.set(none)}/>
      } else if shelf.open_plate is some(plate) {
        <Workspace plate={plate} key={shelf.open_id}/>
      } else if not shelf.is_loading {
        <PlateList/>
        <Welcome on.set_up={@saved_draft.set(Draft(:left_side))}/>
      }
    </main>
    <dialog.ConfirmDialog/>
    <toasts.ToastList/>
  </div>
}

view Masthead() {
  <header class="masthead" class.at-work={@is_at_work}>
    <span class="name"><Icon name={icons.hammer}/><span>"Boiler Stay Sounding"</span></span>
    if @setting_up is none {
      if shelf.open_plate is some(plate) {
        <PlateMenu plate={plate} on.copy_pattern={@saved_draft.set(Draft.like(plate))}/>
        <button class="ghost" on.click={shelf.close()}>"All plates"</button>
      } else {
        <OpenBackup/>
      }
    }
  </header>
}
