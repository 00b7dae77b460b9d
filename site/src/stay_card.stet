// All that's known about one stay, with a way to test it again.
import ./call { Call, worst }
import ./logbook { Retest }
import ./glyphs { CallIcon }
import ./pattern { Side, Stay, row_letter }
import ./plate { Plate }
import ./shelf
import ./strays { Stray }
import ./wording { reach_of, source_of, whereabouts }

pub view StayCard(plate: Plate, stay: Stay, strays: List<Stray>) {
  log = plate.sounding.log
  verdict = log.verdict(stay)
  from_low = whereabouts(log.pattern, plate.kind, stay, :low)
  from_high = whereabouts(log.pattern, plate.kind, stay, :high)

  <section class="card" aria-label="The chosen stay">
    <div class="record">
      <h2>
        "{stay.name()} " <small><CallIcon call={verdict}/>{verdict?.label else "No result"}</small>
      </h2>
      <p class="muted">"Row {row_letter(stay.row)}: {from_low}, {from_high}."</p>
      if reach_of(plate.sounding.out_of_reach, stay) is some(words) {
        <p class="marked"><strong>"{words}."</strong></p>
      }
      <ol class="readings">
        for index, reading in log.readings(stay) key index {
          <li><CallIcon call={reading.call}/>"{source_of(reading)}: {reading.call.name}"</li>
        }
      </ol>
      if log.is_disputed(stay) {
        <p class="muted">"These tests disagree, so the worst is shown."</p>
      }
      if worst(strays.filter(it => it.near.has(stay)).map(it => it.call)) is some(call) {
        <p class="warning">"A {call.name} call that isn’t placed may belong to this stay."</p>
      }
    </div>
    <div class="record">
      <RetestKeys plate={plate} stay={stay}/>
      <label key={stay}>
        "Note for the work list"
        <input
          maxlength="200"
          value={plate.note(stay)}
          on.input={shelf.change(it => it.set_note(stay, value))}
        />
      </label>
    </div>
  </section>
}

view RetestKeys(plate: Plate, stay: Stay) {
  var side = plate.sounding.pass.side

  fn record(call: Call) {
    retest = Retest { stay, side: @side, call }
    visit = shelf.visit
    shelf.change(it => it.sounding.retest(retest, visit))
  }

  fn take_back() {
    visit = shelf.visit
    shelf.change(it => it.sounding.take_back_retest(stay, visit))
  }

  <label>
    "Retest from"
    <select value={edit @side}>
      for choice in Side.all { <option value={choice.name}>{choice.label}</option> }
    </select>
  </label>
  <div class="row">
    for call in Call.all {
      <button aria-label="Retest as {call.name}" on.click={record(call)}>
        <CallIcon call={call}/>{call.label}
      </button>
    }
    if plate.sounding.can_take_back_retest(stay, shelf.visit) {
      <button class="link" on.click={take_back()}>"Take back that retest"</button>
    }
  </div>
}
