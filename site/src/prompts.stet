// What takes the place of the counter while the cursor is stopped.
import ./moves { Move }
import ./pattern { row_letter }
import ./sounding { Sounding }
import ./survey { Survey }
import ./wording { count_against }

pub view Miscount(sounding: Sounding, on.move: Move) {
  pass = sounding.pass
  letter = row_letter(pass.row)
  stays = pass.route(sounding.log.pattern).size

  <div class="prompt miscount">
    <div role="alert">
      <h2>"Row {letter} is unconfirmed"</h2>
      <p>"It had {count_against(pass.calls.size, stays)}. The keys are off until you choose."</p>
    </div>
    <div class="choices">
      if sounding.can_tap(pass.row, pass.side) {
        <button class="primary" on.click={on.move(:go_to(pass.row, pass.from))}>
          "Tap row {letter} again"
        </button>
      }
      <button on.click={on.move(:go_on)}>"Leave it and go on"</button>
    </div>
  </div>
}

pub view RoundOver(sounding: Sounding, survey: Survey, on.move: Move, on.report) {
  side = sounding.pass.side
  to_tap = sounding.rows_in_reach().filter(row => survey.rows[row] != :confirmed)

  <div class="prompt">
    <div role="status">
      <h2>"Round {sounding.pass.round} is over"</h2>
      <p>"Rows confirmed: {survey.confirmed_rows()} of {survey.rows.size}."</p>
    </div>
    if not to_tap.is_empty() {
      <div class="choices rows">
        for row in to_tap {
          <button on.click={on.move(:go_to(row, side.left_end()))}>
            "Tap row {row_letter(row)} again"
          </button>
        }
      </div>
    }
    <div class="choices">
      <button class.primary={to_tap.is_empty()} on.click={on.move(:begin_round(side.other()))}>
        "Sound it from {side.other().name}"
      </button>
      <button on.click={on.report()}>"See the report"</button>
    </div>
  </div>
}
