// The form for a new plate, beside a drawing in which stays are added and removed.
import extra/zoomable { Zoomable }
import widgets/dialog
import ./details_fields { DetailsFields }
import ./draft { Draft }
import ./drawing { Drawing, Shading }
import ./geometry { center, pitch }
import ./kinds { Kind }
import ./pattern { Pattern, Side, Stay, max_columns, max_rows, row_letter }
import ./shelf
import ./stay_field { StayField }

pub view Setup(start: Draft, on.change: Draft, on.close) {
  var draft = start
  live pattern = @draft.pattern()

  task keep_draft {
    restart on @draft

    on.change(@draft)
  }

  fn begin() {
    shelf.add(@draft.plate(Clock.now()))
    on.close()
  }

  <h1>"Set up a plate"</h1>
  <div class="setup">
    // Enter in a field would otherwise send the form, and fix a grid that's only half made.
    <form
      class="card"
      on.submit={begin()}
      on.keydown.enter={if event.in_text_field { event.prevent_default() }}
    >
      <ShapeFields draft={edit @draft}/>
      <DetailsFields details={edit @draft.details} kind={@draft.kind}/>
      if @pattern.empty_row() is some(row) {
        <p class="alert danger" role="alert">
          "Row {row_letter(row)} has no stays. Put one back, or use fewer rows."
        </p>
      }
      <footer>
        <button class="primary" disabled={@pattern.empty_row() is not none}>
          "Begin sounding"
        </button>
        <button type="button" on.click={on.close()}>"Cancel"</button>
      </footer>
    </form>
    <figure class="stage dark">
      <figcaption>
        <strong>
          "{@pattern.stays().size.with_noun("stay", "stays")}, seen from {@draft.side.name}."
        </strong>
        " Click to remove or add stays until this matches the real plate. You can do that later too, but the grid’s size and stagger are fixed once you begin."
      </figcaption>
      <Zoomable class="with-zoom" label="The pattern of stays">
        <Drawing pattern={@pattern} kind={@draft.kind} side={@draft.side}>
          <Shading pattern={@pattern} out_of_reach={@draft.out_of_reach} side={@draft.side}/>
          <Places pattern={@pattern} side={@draft.side} on.pick={@draft.toggle(value)}/>
        </Drawing>
      </Zoomable>
      <StayField
        label="Or type a place"
        button="Add or remove"
        among={@pattern.places()}
        on.pick={@draft.toggle(value)}
      />
    </figure>
  </div>
}

view ShapeFields(edit draft: Draft) {
  action choose_kind(kind: Kind) {
    skip if running

    if @draft.has_usual_pattern()
        or await dialog.confirm(
          "Change this to “{kind.label}”?",
          detail: "The pattern starts again from the usual one, and loses your changes.",
          accept: "Start again",
          decline: "Keep my pattern",
          is_destructive: true,
        ) {
      @draft.change_kind(kind)
    }
  }

  <div class="pair">
    <label>
      "Kind of plate"
      <select value={@draft.kind} on.change={choose_kind(value)}>
        for kind in Kind.all { <option value={kind.name}>{kind.label}</option> }
      </select>
    </label>
    <label>
      "Tapped first from"
      <select value={edit @draft.side}>
        for side in Side.all { <option value={side.name}>{side.label}</option> }
      </select>
    </label>
  </div>

  <div class="pair">
    <label>"Rows" <input type="number" min="1" max={max_rows} value={edit @draft.rows}/></label>
    <label>
      "Columns" <input type="number" min="1" max={max_columns} value={edit @draft.columns}/>
    </label>
  </div>
  <label><input type="checkbox" checked={edit @draft.is_staggered}/>"Staggered rows"</label>
}

view Places(pattern: Pattern, side: Side, on.pick: Stay) {
  for place in pattern.places() key place {
    at = center(pattern, place, side)
    <g
      class.gap={not pattern.has(place)}
      role="presentation"
      data-place={place.name()}
      transform="translate({at.x} {at.y})"
      on.click={on.pick(place)}
    >
      <circle class="reach" r={pitch / 2}/>
      <circle class="head" r="10"/>
    </g>
  }
}
