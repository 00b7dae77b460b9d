// The sheet that's printed for the inspector. It leaves every decision blank.
import icons { Icon }
import locale
import extra/data_table
import ./drawing { Drawing, Findings }
import ./frame { Frame }
import ./glyphs { CallIcon, Legend }
import ./pattern { Side }
import ./plate { Plate }
import ./sheet_notices { not_placed_notice, out_of_reach_notice }
import ./sheet_rounds { round_summaries }
import ./sheet_warning { warning_lines }
import ./survey { Survey }
import ./tally { Tally }
import ./work_list { Item, work_items }

pub view Report(plate: Plate, survey: Survey) {
  // Only the lines in view are drawn at first, which keeps a long work list quick to open. This
  // never goes back, since a browser may lay its printout out again after saying that it's done.
  var draws_every_line = false

  task notice_printing {
    await Window.wait_for(["beforeprint"])
    @draws_every_line = true
  }

  // The page can't be redrawn during a call to print, so the lines have to be there before it.
  action print() {
    skip if running

    @draws_every_line = true
    await next_draw()
    Window.print()
  }

  frame = Frame.for_sheet(survey.pattern, plate.kind)

  <article class="paper light" class.crowded={frame.is_crowded()}>
    <header>
      <div>
        <p class="kicker">"Hammer test of stays"</p>
        <h2>{plate.title()}</h2>
        <p class="muted">"Begun {locale.moment_date(plate.begun)}"</p>
        <p class="muted rounds">{round_summaries(plate.sounding.log).join(" ")}</p>
      </div>
      <button class="primary" on.click={print()}><Icon name={icons.printer}/>"Print"</button>
    </header>
    <Tally survey={survey}/>
    if not_placed_notice(survey.strays) is some(notice) {
      <p class="not-placed"><strong>{notice}</strong></p>
    }
    if out_of_reach_notice(survey) is some(notice) {
      <p class="out-of-reach"><strong>{notice}</strong></p>
    }
    <Warning lines={warning_lines(plate.sounding, survey)}/>
    for side in Side.all {
      <figure>
        <h3>"Seen from {side.name}"</h3>
        <Drawing pattern={survey.pattern} kind={plate.kind} side={side} is_for_sheet={true}>
          <Findings survey={survey} side={side} cluster_size={frame.cluster_size}/>
        </Drawing>
      </figure>
    }
    <Legend/>
    <section class="work">
      <h3>"Work list for {plate.title()}"</h3>
      <WorkTable items={work_items(plate, survey)} draws_every_line={@draws_every_line}/>
    </section>
    <footer>
      <p class="muted">
        "Where tests disagree, the worst is shown. This sheet records what was called, and doesn’t say whether the boiler is fit for steam."
      </p>
      <div class="signature">
        <span>"Inspector " <strong>{plate.details.inspector}</strong></span>
        <span>"Signed"</span>
        <span>"Date"</span>
      </div>
    </footer>
  </article>
}

view Warning(lines: List<Text>) {
  if lines.is_empty() { return }

  <div class="unfinished">
    <strong>"This test isn’t complete."</strong>
    for line in lines { <span>{line}</span> }
  </div>
}

view WorkTable(items: List<Item>, draws_every_line: Bool) {
  live columns = [
    data_table.column("place", "Stay", width: 140, cell_class: "wrap"),
    data_table.column("call", "Called", width: 105),
    data_table.column("cluster", "Cluster", width: 80),
    data_table.column("evidence", "Tests and notes", sortable: false, cell_class: "wrap"),
    data_table.column(
      "decision",
      "Inspector’s decision",
      width: 205,
      cell_class: "wrap",
      has_data: false,
    ),
  ]
  live table = data_table.table(items, item => "{item.number}", @columns, is_paged: false)

  <data_table.Table
    table={@table}
    label="Work list"
    empty="Nothing has been called doubtful or broken."
  >
    view body() {
      if draws_every_line {
        for index, row in @table.page key row.id {
          <WorkRow table={@table} index={index} row={row}/>
        }
      } else {
        <data_table.Rows table={@table}>
          view row(index, row) { <WorkRow table={@table} index={index} row={row}/> }
        </data_table.Rows>
      }
    }
  </data_table.Table>
}

view WorkRow(table: data_table.table<Item>, index: Size, row: data_table.Row<Item>) {
  <data_table.TableRow table={table} index={index} row={row} cell={WorkCell}/>
}

view WorkCell(item: Item, field: Str) {
  match field {
    "place" => <div>
      <strong class="item-place">{item.place}</strong> <small>{item.directions}</small>
    </div>
    "call" => <span class="item-call">
      <CallIcon call={item.call}/>{item.call?.label else "No result"}
    </span>
    "cluster" => <span class="item-cluster">{item.cluster.map(it => "{it}") else "–"}</span>
    "evidence" => <div class="evidence">
      for index, line in item.evidence.lines() key index { <div>{line}</div> }
      if not item.note.is_empty() { <em>{item.note}</em> }
    </div>
    else => <span class="boxes">
      <span>"Renew"</span> <span>"Watch"</span> <span>"Accept"</span>
    </span>
  }
}
