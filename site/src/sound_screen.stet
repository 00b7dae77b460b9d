// The screen that the assistant works at while the inspector taps.
import widgets/shortcuts { Command }
import ./call { Call }
import ./cursor { Cursor, Trail }
import ./deck { Counter, Keypad, key_for }
import ./drawing { Drawing, Findings }
import ./marks { Legend }
import ./moves { Move }
import ./plate { Plate }
import ./prompts { Miscount, RoundOver }
import ./shelf
import ./survey { Survey }
import ./tally { Tally }
import ./turning { SideSwitch, Turntable }

var listener = shortcuts.Listener()

// The focus goes to the deck, so that Enter ends the row and doesn't press the last button again.
fn make(move: Move) {
  shelf.change(plate => move.apply(edit plate.sounding))
  Window.focus("deck")
}

fn commands() -> List<Command<Move>> {
  var all =
    Call.all.map(call => Command { id: Move.hear(call), label: call.label, keys: key_for(call) })
  all.push(Command { id: Move.take_back, label: "Take back", keys: "backspace" })
  all.push(Command { id: Move.end_row, label: "End row", keys: "enter" })
  all
}

// Enter is left to any control that has the focus. A key that's held down counts once.
pub fn press_key(event: KeyEvent) {
  if event.key == "Enter" and not event.target_is_self { return }
  move = @listener.press(event, commands()) else return
  if not event.repeat { make(move) }
}

pub view SoundScreen(plate: Plate, survey: Survey) {
  var side = plate.sounding.pass.side
  live hammer_side = plate.sounding.pass.side

  task follow_the_inspector {
    restart on @hammer_side

    @side = @hammer_side
  }

  sounding = plate.sounding

  <div class="sound-screen">
    <figure class="stage dark">
      <div class="stage-bar">
        <p class="round">"Round {sounding.pass.round}, with the hammer {@hammer_side.name}"</p>
        <SideSwitch side={@side} on.choose={@side = value}/>
      </div>
      <Turntable side={@side}>
        <Drawing pattern={survey.pattern} kind={plate.kind} side={@side}>
          <Trail sounding={sounding} side={@side}/>
          <Findings survey={survey} side={@side}/>
          <Cursor sounding={sounding} side={@side}/>
        </Drawing>
      </Turntable>
      <div class="wide-only"><Legend/></div>
    </figure>
    <div class="controls">
      <section
        id="deck"
        class="card"
        aria-label="Keys"
        tabindex="-1"
        on.keydown.enter={press_key(event)}
      >
        match sounding.stage {
          :tapping => {
            <Counter plate={plate} side={@side}/>
            <Keypad sounding={sounding} on.move={make(value)}/>
          }
          :miscounted => <Miscount sounding={sounding} on.move={make(value)}/>
          :finished => <RoundOver sounding={sounding} survey={survey} on.move={make(value)}/>
        }
      </section>
      <div class="totals"><Tally survey={survey}/></div>
    </div>
  </div>
}
