// The screen that the assistant works at while the inspector taps.
import browser
import icons { Icon }
import widgets/shortcuts { Command }
import ./announcements { announcement, spoken_place }
import ./call { Call }
import ./cursor { Cursor, Trail }
import ./deck { Counter, Keypad, key_for }
import ./drawing { Drawing, Findings }
import ./glyphs { Legend }
import ./move_dialog { MoveDialog }
import ./moves { Move }
import ./pattern { Side }
import ./plate { Plate }
import ./prompts { Miscount, RoundOver }
import ./reach_dialog { ReachDialog }
import ./save_warning { SaveWarning }
import ./shelf
import ./sounding { Sounding }
import ./speaker { Speaker }
import ./survey { Survey }
import ./tally { Tally }
import ./turning { SideSwitch, Turntable }
import ./voice { VoiceSwitches }

var listener = shortcuts.Listener()

// Each control hands the focus back, so that Enter ends the row and doesn't press it again.
// Window.focus would also scroll, and put another key under the finger. On the other screens
// there's no deck, and this does nothing.
pub action focus_deck() {
  restart if running

  await next_draw()
  if document.get_element_by_id("deck") is some(deck) { deck.focus(prevent_scroll: true) }
}

// Saves a change to the open plate, hands the focus back, and tells the inspector.
pub fn commit(after: Sounding, words: Text?, tone: Call? = none) {
  shelf.change(plate => plate.sounding = copy after)
  focus_deck()

  if tone is some(call) { voice.ring(call) }
  if words is some(news) { voice.say(news) }
}

fn make(move: Move) {
  before = shelf.open_plate else return
  var after = copy before.sounding
  move.apply(edit after, shelf.visit)
  tone = if move is :hear(call) and after.stage == :tapping { call } else { none }
  commit(after, announcement(move, before.sounding, after, before.kind), tone: tone)
}

fn commands() -> List<Command<Move>> {
  var all =
    Call.all.map(call => Command { id: Move.hear(call), label: call.label, keys: key_for(call) })
  all.push(Command { id: Move.hear(none), label: "Can't reach", keys: key_for(none) })
  all.push(Command { id: Move.take_back, label: "Take back", keys: "backspace" })
  all.push(Command { id: Move.end_row, label: "End row", keys: "enter" })
  all
}

// A key that's held down counts once.
pub fn press_key(event: KeyEvent) {
  move = @listener.press(event, commands()) else return
  if not event.repeat { make(move) }
}

pub view SoundScreen(plate: Plate, survey: Survey, on.report) {
  var side = plate.sounding.pass.side
  live hammer_side = plate.sounding.pass.side

  task follow_the_inspector {
    restart on @hammer_side

    @side = @hammer_side
  }

  fn turn_to(chosen: Side) {
    @side = chosen
    focus_deck()
  }

  <div class="sound-screen">
    <LivePlate plate={plate} survey={survey} side={@side} on.turn={turn_to(value)}/>
    <div class="controls">
      <Deck plate={plate} survey={survey} side={@side} on.report={on.report()}/>
      <Tools plate={plate}/>
      <div class="totals"><Tally survey={survey}/></div>
    </div>
  </div>
}

view LivePlate(plate: Plate, survey: Survey, side: Side, on.turn: Side) {
  pass = plate.sounding.pass

  <figure class="stage dark">
    <div class="stage-bar">
      <p class="round">"Round {pass.round}, with the hammer {pass.side.name}"</p>
      <SideSwitch side={side} on.choose={on.turn(value)}/>
    </div>
    <Turntable side={side}>
      <Drawing pattern={survey.pattern} kind={plate.kind} side={side}>
        <Trail sounding={plate.sounding} side={side}/>
        <Findings survey={survey} side={side} progress={plate.sounding.progress()}/>
        <Cursor sounding={plate.sounding} side={side}/>
      </Drawing>
    </Turntable>
    <div class="wide-only"><Legend shows_progress={true}/></div>
    <div class="over-plate"><SaveWarning/></div>
  </figure>
}

view Deck(plate: Plate, survey: Survey, side: Side, on.report) {
  sounding = plate.sounding

  <section
    id="deck"
    class="card"
    aria-label="Keys"
    tabindex="-1"
    on.keydown.enter={if event.target_is_self { press_key(event) }}
  >
    // The keys keep their place even while they're off. A finger finds them by feel, and would
    // press whatever was put there.
    <div class="readout">
      match sounding.stage {
        :tapping => <Counter plate={plate} side={side}/>
        :miscounted => <Miscount sounding={sounding} on.move={make(value)}/>
        :finished => <RoundOver
          sounding={sounding}
          survey={survey}
          on.move={make(value)}
          on.report={on.report()}
        />
      }
    </div>
    <Keypad sounding={sounding} visit={shelf.visit} on.move={make(value)}/>
  </section>
}

view Tools(plate: Plate) {
  var is_moving = false
  var is_marking = false

  fn say_place() {
    Speaker.say(spoken_place(plate.sounding, plate.kind))
    focus_deck()
  }

  fn close_dialog() {
    (@is_moving, @is_marking) = (false, false)
    focus_deck()
  }

  <div class="tools">
    <button class="say" on.click={say_place()}><Icon name={icons.megaphone}/>"Say my place"</button>
    <button on.click={@is_moving = true}><Icon name={icons.move}/>"Move the cursor…"</button>
    <button on.click={@is_marking = true}><Icon name={icons.eye_off}/>"Out of reach…"</button>
  </div>
  <div class="tools switches" on.change={focus_deck()}><VoiceSwitches/></div>
  if @is_moving {
    <MoveDialog
      plate={plate}
      on.move={
        make(value)
        close_dialog()
      }
      on.close={close_dialog()}
    />
  }
  if @is_marking {
    <ReachDialog
      sounding={plate.sounding}
      on.mark={
        make(:mark(value))
        close_dialog()
      }
      on.close={close_dialog()}
    />
  }
}
