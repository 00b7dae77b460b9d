// The plates that this browser has saved, and the one that's open in this tab.
import page
import storage
import ./plate { Plate }
import ./sounding { Visit }

const open_key = "open plate"

live plates = storage.records<Plate>("plates", shows_notice: false)

// Each tab remembers its own, so that opening a plate elsewhere never redirects this tab's calls.
pub var open_id = Storage.get(:tab, open_key) else Storage.get(:local, open_key) else ""

// A new tab comes up where any tab last went, and that's its own from then on.
task remember_first_plate { _ = Storage.set(:tab, open_key, @open_id) }

// This is kept only in memory, so that no other tab has it, and nor has this one after a reload.
pub var visit = Visit { id: page.uuid() }

pub live is_loading = @plates.is_loading
pub live cannot_save = @plates.has_failed or @plates.is_unavailable
pub live unreadable_count = @plates.unreadable.size
pub live open_plate: Plate? = @plates.all.get(@open_id)

pub live newest_first =
  @plates.all.map((id, plate) => (id, plate)).sorted_by(it => -it.1.begun.ms())

pub fn open(id: Str) {
  @open_id = id
  _ = Storage.set(:tab, open_key, id)
  _ = Storage.set(:local, open_key, id)
}

// Settles whatever this tab has entered so far.
pub fn begin_visit() { @visit = Visit { id: page.uuid() } }

pub fn close() { open("") }

pub fn add(take plate: Plate) {
  id = page.uuid()
  @plates.set(id, plate)
  open(id)
}

pub fn change(make_change: fn(edit Plate)) { @plates.change(@open_id, make_change) }

pub fn remove(id: Str) { @plates.remove(id) }
