// Picks a stay by its name, for when the drawing is too small to point at, or there's no pointer.
import ./pattern { Stay, named }

pub view StayField(label: Str, button: Str, among: List<Stay>, on.pick: Stay) {
  var typed = ""
  var problem = ""

  fn pick() {
    if named(among, @typed) is some(stay) {
      on.pick(stay)
      @typed = ""
    } else {
      @problem = "That isn’t on this plate. Type a letter and a number."
    }
  }

  <form class="row" on.submit={pick()}>
    <label>
      {label}
      <input placeholder="C7" autocomplete="off" value={edit @typed} on.input={@problem = ""}/>
    </label>
    <button>{button}</button>
    <small class="danger" role="status">{@problem}</small>
  </form>
}
