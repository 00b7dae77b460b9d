// The open plate, with a tab for each part of the job.
import ./plate { Plate }
import ./sound_screen { SoundScreen }
import ./survey { Survey }

pub fn press_key(event: KeyEvent) { sound_screen.press_key(event) }

pub view Workspace(plate: Plate) {
  live survey = Survey(plate.sounding)

  <div class="plate-bar">
    <h1>{plate.title()}</h1>
  </div>
  <SoundScreen plate={plate} survey={@survey}/>
}
