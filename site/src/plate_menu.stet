// What can be done with a plate's record as a whole.
import browser
import icons { Icon }
import uploads
import widgets/dialog
import widgets/menus { Menu, MenuItem }
import widgets/toasts
import ./backup
import ./details_fields { DetailsFields }
import ./mend_dialog { MendDialog }
import ./plate { Plate }
import ./shelf

// A file is always added as another plate, so that opening an old one can't erase newer tests.
action open_backup(file: File) {
  queue if running

  if backup.read(await Files.read_text(file) else "") is some(plate) {
    shelf.add(plate)
  } else {
    toasts.show("That file isn’t a backup of a plate.", kind: :error)
  }
}

action ask_to_delete(id: Text, title: Text) {
  skip if running

  detail = "Every test of its stays goes with it. This can’t be undone."
  if await dialog.confirm(
    "Delete {title}?",
    detail: detail,
    accept: "Delete",
    is_destructive: true,
  ) {
    shelf.remove(id)
  }
}

pub view OpenBackup() {
  <uploads.FileButton
    class="ghost"
    accept=".json"
    on.files={for file in value { open_backup(file) }}
  >
    "Open a backup"
  </uploads.FileButton>
}

pub view PlateMenu(plate: Plate, on.copy_pattern) {
  var is_editing = false
  var is_mending = false

  fn download() {
    Files.download(File([backup.write(plate)], "{plate.title()}.json"))
  }

  // A click leaves the focus at the keys, so that Enter ends the row and doesn't open this again.
  <Menu class="ghost" on.mousedown={event.prevent_default()}>
    view label() { "This plate" <Icon name={icons.chevron_down}/> }
    <MenuItem on.click={@is_editing = true}>"Edit the names…"</MenuItem>
    <MenuItem on.click={on.copy_pattern()}>"New plate with this pattern…"</MenuItem>
    <MenuItem on.click={download()}>"Download a backup"</MenuItem>
    <MenuItem on.click={@is_mending = true}>"Add or remove a stay…"</MenuItem>
    <MenuItem on.click={ask_to_delete(shelf.open_id, plate.title())}>"Delete…"</MenuItem>
  </Menu>
  if @is_editing {
    <DetailsDialog plate={plate} on.close={@is_editing = false}/>
  }
  if @is_mending {
    <MendDialog on.close={@is_mending = false}/>
  }
}

view DetailsDialog(plate: Plate, on.close) {
  var details = plate.details

  fn save() {
    tidied = @details.tidied(plate.kind)
    shelf.change(it => it.details = copy tidied)
    on.close()
  }

  <dialog.Dialog aria-label="Edit the names" on.close={on.close()}>
    <form on.submit={save()}>
      <h2>"Edit the names"</h2>
      <DetailsFields details={edit @details} kind={plate.kind}/>
      <footer>
        <button class="primary">"Save"</button>
        <button type="button" on.click={on.close()}>"Cancel"</button>
      </footer>
    </form>
  </dialog.Dialog>
}
