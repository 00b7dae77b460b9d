// The count of the open row, and the keys that add to it.
import widgets/shortcuts { KeyCaps, Keys }
import ./call { Call }
import ./glyphs { CallIcon }
import ./moves { Move }
import ./pattern { Side, row_letter }
import ./plate { Plate }
import ./sounding { Sounding, Visit }
import ./wording { count_against }

pub table key_for(call: Call?) -> Keys {
  none            => "0"
  some(:sound)    => "1"
  some(:doubtful) => "2"
  some(:broken)   => "3"
}

pub view Counter(plate: Plate, side: Side) {
  pass = plate.sounding.pass
  stays = pass.route(plate.sounding.log.pattern).size
  surplus = pass.calls.size - stays

  <div class="counter" class.over={surplus > 0}>
    <p class="heading">"Row {row_letter(pass.row)}, from the {plate.kind.edge(pass.from)}"</p>
    if plate.sounding.cursor() is some(stay) {
      <p class="place">{stay.name()}</p>
      <p class="advice">
        "Next is stay {pass.calls.size + 1} of {stays} in this row."
        if pass.calls.is_empty() { " Press one key for each of the inspector’s calls." }
      </p>
    } else if surplus == 0 {
      <p class="place">"Row end"</p>
      <p class="advice">"If the inspector has finished too, end the row. If not, keep pressing."</p>
    } else {
      <p class="place">"{surplus} over"</p>
      <p class="advice">
        "That’s {count_against(pass.calls.size, stays)}. End the row when the inspector does."
      </p>
    }
    // The tape fills in the direction that the cursor moves in the drawing.
    <div class="tape" class.leftward={pass.from != side.left_end()} aria-hidden="true">
      for position in 0..max(stays, pass.calls.size) {
        heard = pass.calls.get(position).map(call => call?.name else "nothing")
        <span data-heard={heard} class.extra={position >= stays}></span>
      }
    </div>
  </div>
}

pub view Keypad(sounding: Sounding, visit: Visit, on.move: Move) {
  is_off = sounding.stage != :tapping
  take_back = match sounding.stage {
    :tapping => "Take back"
    :miscounted => "I ended it by mistake"
    :finished if sounding.pass.calls.is_empty() => "Take back"
    :finished => "Reopen row {row_letter(sounding.pass.row)}"
  }

  // A key that's off can still be pressed, so that the page says again why it has stopped.
  <div class="keys" class.off={is_off}>
    for call in Call.all {
      <button
        class="plain key key-{call.name}"
        aria-label={call.label}
        on.click={on.move(:hear(call))}
      >
        <CallIcon call={call}/>
        <strong>{call.label}</strong>
        <KeyCaps keys={key_for(call)}/>
      </button>
    }
  </div>
  <div class="row-keys" class.off={is_off}>
    <button
      aria-label={take_back}
      disabled={not sounding.can_take_back(visit)}
      on.click={on.move(:take_back)}
    >
      {take_back}
      if not is_off { <KeyCaps keys="backspace"/> }
    </button>
    <button class="plain key key-nothing" aria-label="Can't reach" on.click={on.move(:hear(none))}>
      "Can't reach"
      <KeyCaps keys={key_for(none)}/>
    </button>
    <button
      aria-label="End row"
      class.primary={not is_off and sounding.cursor() is none}
      disabled={not sounding.is_mid_row()}
      on.click={on.move(:end_row)}
    >
      "End row"
      <KeyCaps keys="enter"/>
    </button>
  </div>
}
