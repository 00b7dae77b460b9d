// Marks a block of stays as out of reach, or clears it.
import widgets/dialog
import ./pattern { Pattern, Side, named }
import ./reach { Marking }
import ./sounding { Sounding }
import ./wording { off_the_grid, still_open }

table Choice | label: Str {
  inside     | "Inside"
  outside    | "Outside"
  both       | "Both sides"
}

fn Choice.sides(self) -> List<Side> {
  match self {
    :inside => [:inside]
    :outside => [:outside]
    :both => [:inside, :outside]
  }
}

pub view ReachDialog(sounding: Sounding, on.mark: Marking, on.close) {
  <dialog.Dialog aria-label="Out of reach" on.close={on.close()}>
    <div class="stack">
      <h2>"Out of reach"</h2>
      if sounding.is_mid_row() {
        <p>{still_open(sounding.pass.row, "change the marks")}</p>
      } else {
        <Block pattern={sounding.log.pattern} side={sounding.pass.side} on.mark={on.mark(value)}/>
      }
      <button class="ghost" on.click={on.close()}>"Cancel"</button>
    </div>
  </dialog.Dialog>
}

view Block(pattern: Pattern, side: Side, on.mark: Marking) {
  var choice: Choice = if side == :inside { :inside } else { :outside }
  var first = ""
  var second = ""
  var problem = ""

  fn send(is_marked: Bool) {
    typed = [@first, @second].filter(name => not name.is_blank())
    corners = typed.filter_map(name => named(pattern.places(), name))
    if typed.is_empty() or corners.size < typed.size {
      @problem = off_the_grid("A corner", pattern)
      return
    }

    (corner, opposite) = (corners[0], corners[corners.size - 1])
    on.mark(Marking { sides: @choice.sides(), corner, opposite, is_marked })
  }

  <form on.submit={send(true)} on.input={@problem = ""}>
    <label>
      "Side"
      <select value={edit @choice}>
        for option in Choice.all { <option value={option.name}>{option.label}</option> }
      </select>
    </label>
    <div class="corners">
      <label>"Corner" <input autocomplete="off" value={edit @first}/></label>
      <label>"Opposite corner" <input autocomplete="off" value={edit @second}/></label>
    </div>
    <p class="muted">
      "Name two corners of a block, or just one stay. Afterward, no earlier row end or retest can be taken back."
    </p>
    <p class="danger" role="status">{@problem}</p>
    <div class="row">
      <button class="primary">"Mark"</button>
      <button type="button" on.click={send(false)}>"Clear"</button>
    </div>
  </form>
}
