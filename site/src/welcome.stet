// The first screen, which shows while no plate is open.
import ./drawing { Drawing, Findings }
import ./example { example_plate }
import ./glyphs { Legend }
import ./pattern { Side }
import ./shelf
import ./survey { Survey }
import ./turning { SideSwitch, Turntable }

pub view Welcome(on.set_up) {
  var example = example_plate(Clock.now())
  var side = Side.inside
  live survey = Survey(@example.sounding)

  <div class="welcome">
    <div class="pitch">
      <h1>"One hammer, three keys, and never lose your place."</h1>
      <p>
        "Hundreds of stays hold a locomotive’s firebox. The inspector taps each one and calls what they hear. You press a key, and this page keeps the count."
      </p>
      <div class="row">
        <button class="primary" on.click={on.set_up()}>"Set up a plate"</button>
        <button on.click={shelf.add(@example)}>"Try the example"</button>
      </div>
    </div>
    <figure class="stage dark">
      <SideSwitch side={@side} on.choose={@side = value}/>
      <Turntable side={@side}>
        <Drawing pattern={@survey.pattern} kind={@example.kind} side={@side}>
          <Findings survey={@survey} side={@side}/>
        </Drawing>
      </Turntable>
      <Legend/>
    </figure>
    <ul class="promises">
      <li>
        <h2>"A slip stays in its row"</h2>
        "The page says each row’s end aloud. A row with too many or too few calls stays unconfirmed until it’s tapped again."
      </li>
      <li>
        <h2>"C15 is C15 from either side"</h2>
        "The plate is mirrored when you walk round it, and every stay keeps its name and its record."
      </li>
      <li>
        <h2>"The worse call stands"</h2>
        "When two tests disagree, both are kept. Neighboring suspects go to the top of a printed work list."
      </li>
    </ul>
  </div>
}
