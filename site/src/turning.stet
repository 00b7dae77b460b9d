// Choosing which side a plate is drawn from.
import ./pattern { Side }

pub view SideSwitch(side: Side, on.choose: Side) {
  <div class="segmented" role="group" aria-label="Which side is drawn">
    for choice in Side.all {
      <button type="button" aria-pressed={choice == side} on.click={on.choose(choice)}>
        "{choice.label} view"
      </button>
    }
  </div>
}

// Turns its drawing round whenever the side changes, but not as it first appears.
pub view Turntable(side: Side, children: view()) {
  var first_side = side
  var has_turned = false

  task notice_turn {
    run while side != @first_side

    @has_turned = true
  }

  <div class="turning" class.has-turned={@has_turned} key={side}>children()</div>
}
