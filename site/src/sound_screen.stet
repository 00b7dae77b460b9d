// The screen that the assistant works at while the inspector taps.
import icons { Icon }
import widgets/shortcuts { Command }
import ./announcements { announcement, spoken_place }
import ./call { Call }
import ./cursor { Cursor, Trail }
import ./deck { Counter, Keypad, key_for }
import ./drawing { Drawing, Findings }
import ./marks { Legend }
import ./moves { Move }
import ./plate { Plate }
import ./prompts { Miscount, RoundOver }
import ./shelf
import ./speaker { Speaker }
import ./survey { Survey }
import ./tally { Tally }
import ./turning { SideSwitch, Turntable }
import ./voice { VoiceSwitches }

var listener = shortcuts.Listener()

// Each control hands the focus back, so that Enter ends the row and doesn't press it again.
fn focus_deck() { Window.focus("deck") }

fn make(move: Move) {
  before = shelf.open_plate else return
  var after = copy before.sounding
  move.apply(edit after)
  shelf.change(plate => plate.sounding = copy after)
  focus_deck()

  if move is :hear(call) and after.stage == :tapping { voice.ring(call) }
  if announcement(move, before.sounding, after, before.kind) is some(words) { voice.say(words) }
}

fn commands() -> List<Command<Move>> {
  var all =
    Call.all.map(call => Command { id: Move.hear(call), label: call.label, keys: key_for(call) })
  all.push(Command { id: Move.take_back, label: "Take back", keys: "backspace" })
  all.push(Command { id: Move.end_row, label: "End row", keys: "enter" })
  all
}

// Enter is left to any control that has the focus. A key that's held down counts once.
pub fn press_key(event: KeyEvent) {
  if event.key == "Enter" and not event.target_is_self { return }
  move = @listener.press(event, commands()) else return
  if not event.repeat { make(move) }
}

pub view SoundScreen(plate: Plate, survey: Survey) {
  var side = plate.sounding.pass.side
  live hammer_side = plate.sounding.pass.side

  task follow_the_inspector {
    restart on @hammer_side

    @side = @hammer_side
  }

  sounding = plate.sounding

  <div class="sound-screen">
    <figure class="stage dark">
      <div class="stage-bar">
        <p class="round">"Round {sounding.pass.round}, with the hammer {@hammer_side.name}"</p>
        <SideSwitch
          side={@side}
          on.choose={
            @side = value
            focus_deck()
          }
        />
      </div>
      <Turntable side={@side}>
        <Drawing pattern={survey.pattern} kind={plate.kind} side={@side}>
          <Trail sounding={sounding} side={@side}/>
          <Findings survey={survey} side={@side}/>
          <Cursor sounding={sounding} side={@side}/>
        </Drawing>
      </Turntable>
      <div class="wide-only"><Legend/></div>
    </figure>
    <div class="controls">
      <section
        id="deck"
        class="card"
        aria-label="Keys"
        tabindex="-1"
        on.keydown.enter={press_key(event)}
      >
        match sounding.stage {
          :tapping => {
            <Counter plate={plate} side={@side}/>
            <Keypad sounding={sounding} on.move={make(value)}/>
          }
          :miscounted => <Miscount sounding={sounding} on.move={make(value)}/>
          :finished => <RoundOver sounding={sounding} survey={survey} on.move={make(value)}/>
        }
      </section>
      <div class="row tools" on.change={focus_deck()}>
        <button
          class="small"
          on.click={
            Speaker.say(spoken_place(sounding, plate.kind))
            focus_deck()
          }
        >
          <Icon name={icons.megaphone}/>"Say my place"
        </button>
        <VoiceSwitches/>
      </div>
      <div class="totals"><Tally survey={survey}/></div>
    </div>
  </div>
}
