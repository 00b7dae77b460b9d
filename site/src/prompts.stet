// What takes the place of the keys while the cursor is stopped.
import ./moves { Move }
import ./pattern { row_letter }
import ./sounding { Sounding }
import ./survey { Survey }
import ./wording { count_against }

pub view Miscount(sounding: Sounding, on.move: Move) {
  pass = sounding.pass
  letter = row_letter(pass.row)
  stays = sounding.log.pattern.stays_in(pass.row).size

  <div class="prompt miscount" role="alert">
    <h2>"Row {letter} is unconfirmed"</h2>
    <p>
      "It had {count_against(pass.calls.size, stays)}, so the calls can’t be matched to stays. The keys are off until you choose."
    </p>
  </div>
  <button class="primary" on.click={on.move(:go_to(pass.row, pass.from))}>
    "Tap row {letter} again"
  </button>
  <button on.click={on.move(:go_on)}>"Leave it and go on"</button>
  if sounding.can_take_back() {
    <button class="ghost" on.click={on.move(:take_back)}>"I ended it by mistake"</button>
  }
}

pub view RoundOver(sounding: Sounding, survey: Survey, on.move: Move, on.report) {
  side = sounding.pass.side

  <div class="prompt" role="status">
    <h2>"Round {sounding.pass.round} is over"</h2>
    <p>"Rows confirmed: {survey.confirmed_rows()} of {survey.rows.size}."</p>
  </div>
  for row, state in survey.rows key row {
    if state != :confirmed {
      <button on.click={on.move(:go_to(row, side.left_end()))}>
        "Tap row {row_letter(row)} again"
      </button>
    }
  }
  <button
    class.primary={survey.confirmed_rows() == survey.rows.size}
    on.click={on.move(:begin_round(side.other()))}
  >
    "Sound it from {side.other().name}"
  </button>
  <button on.click={on.report()}>"See the report"</button>
  if sounding.can_take_back() {
    <button class="ghost" on.click={on.move(:take_back)}>
      "Reopen row {row_letter(sounding.pass.row)}"
    </button>
  }
}
