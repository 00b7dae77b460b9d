// Sends the cursor to another row, or starts a new round.
import widgets/dialog
import ./logbook { RowState }
import ./moves { Move }
import ./pattern { End, Row, Side, row_letter }
import ./plate { Plate }
import ./wording { still_open }

table describe(state: RowState) -> Str {
  :untapped          => "not tapped"
  :unconfirmed(_, _) => "unconfirmed"
  :confirmed         => "confirmed"
}

pub view MoveDialog(plate: Plate, on.move: Move, on.close) {
  <dialog.Dialog aria-label="Move the cursor" on.close={on.close()}>
    <div class="stack">
      <h2>"Move the cursor"</h2>
      if plate.sounding.is_mid_row() {
        <p>{still_open(plate.sounding.pass.row, "move")}</p>
      } else {
        <Destinations plate={plate} on.move={on.move(value)}/>
      }
      <button class="ghost" on.click={on.close()}>"Stay here"</button>
    </div>
  </dialog.Dialog>
}

view Destinations(plate: Plate, on.move: Move) {
  rows = plate.sounding.rows_in_reach()

  if rows.is_empty() {
    <p>"No row is in reach from {plate.sounding.pass.side.name}."</p>
  } else {
    <RowForm plate={plate} rows={rows} on.move={on.move(value)} key={rows}/>
  }
  <p class="muted">"Or go over the whole plate again. Every earlier test is kept."</p>
  <div class="row">
    for side in Side.all {
      <button on.click={on.move(:begin_round(side))}>"New round from {side.name}"</button>
    }
  </div>
}

view RowForm(plate: Plate, rows: List<Row>, on.move: Move) {
  var row: Row = if rows.has(plate.sounding.pass.row) { plate.sounding.pass.row } else { rows[0] }
  var from = plate.sounding.pass.from

  <form on.submit={on.move(:go_to(@row, @from))}>
    <label>
      "Row"
      <select value={edit @row}>
        for choice in rows {
          <option value="{choice}">
            "{row_letter(choice)}: {describe(plate.sounding.log.row_state(choice))}"
          </option>
        }
      </select>
    </label>
    <label>
      "Starting from the"
      <select value={edit @from}>
        for choice in End.all {
          <option value={choice.name}>{plate.kind.edge(choice)}</option>
        }
      </select>
    </label>
    <button class="primary">"Go to that row"</button>
  </form>
}
