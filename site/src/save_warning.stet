// Says that the browser isn't saving, for as long as that's so.
import ./shelf

pub view SaveWarning() {
  if not shelf.cannot_save { return }

  <p class="alert danger" role="alert">
    "This browser isn’t saving your work. Download a backup before you leave. Until this clears, changes made in another tab may be lost."
  </p>
}
