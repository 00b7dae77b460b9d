// Picks a stay by its name, for when the drawing is too small to point at, or there's no pointer.
import ./pattern { Stay }

pub view StayField(label: Str, button: Str, among: List<Stay>, on.pick: Stay) {
  var typed = ""
  var problem = ""

  fn pick() {
    name = @typed.trim().upper_ascii()
    if among.first_where(stay => stay.name() == name) is some(stay) {
      on.pick(stay)
      @typed = ""
    } else {
      @problem = "That isn’t on this plate. Type a letter and a number."
    }
  }

  <form class="row" on.submit={pick()}>
    <label>
      {label}
      <input placeholder="C7" autocomplete="off" value={edit @typed} on.input={@problem = ""}/>
    </label>
    <button>{button}</button>
    <small class="danger" role="status">{@problem}</small>
  </form>
}
