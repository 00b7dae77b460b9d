// Adds a stay at a gap in the open plate's pattern, or removes one.
import widgets/dialog
import widgets/toasts
import ./announcements { with_new_place }
import ./pattern { named }
import ./plate { Plate }
import ./shelf
import ./sound_screen { commit }
import ./sounding { Refusal }
import ./wording { off_the_grid, still_open }

fn explain(refusal: Refusal, plate: Plate) -> Text {
  match refusal {
    :open_row => still_open(plate.sounding.pass.row, "change the pattern")
    :outside_grid => off_the_grid("The place", plate.sounding.log.pattern)
    :tested => "That stay has a test, so it can’t be removed."
    :noted => "That stay has a note, so it can’t be removed."
    :only_stay => "That’s the only stay in its row, so it can’t be removed."
  }
}

pub view MendDialog(on.close) {
  var typed = ""
  var problem = ""

  fn mend() {
    before = shelf.open_plate else return
    pattern = before.sounding.log.pattern
    place = named(pattern.places(), @typed) else {
      @problem = explain(:outside_grid, before)
      return
    }

    if before.refusal(place) is some(reason) {
      @problem = explain(reason, before)
      return
    }

    var after = copy before
    after.mend(place)
    news = if pattern.has(place) { "Removed {place.name()}." } else { "Added {place.name()}." }
    commit(after.sounding, with_new_place(news, before.sounding, after.sounding, before.kind))
    toasts.show(news, kind: :success)
    on.close()
  }

  <dialog.Dialog aria-label="Add or remove a stay" on.close={on.close()}>
    <form on.submit={mend()}>
      <h2>"Add or remove a stay"</h2>
      <label>
        "Place"
        <input placeholder="C7" autocomplete="off" value={edit @typed} on.input={@problem = ""}/>
      </label>
      <p class="muted">
        "A gap becomes a stay, and a stay becomes a gap. Afterward, no earlier row end or retest can be taken back."
      </p>
      <p class="danger" role="status">{@problem}</p>
      <footer>
        <button class="primary">"Add or remove"</button>
        <button type="button" on.click={on.close()}>"Cancel"</button>
      </footer>
    </form>
  </dialog.Dialog>
}
