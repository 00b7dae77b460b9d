// Both views side by side. A stay that's picked in either is ringed in both.
import extra/zoomable { Zoomable }
import ./drawing { Drawing, Findings }
import ./geometry { center }
import ./glyphs { CallIcon, Legend }
import ./pattern { Side, Stay }
import ./plate { Plate }
import ./stay_card { StayCard }
import ./stay_field { StayField }
import ./survey { Survey }
import ./suspects { Suspect }
import ./wording { or_next_row, stray_place }

fn first_pick(survey: Survey) -> Stay { survey.suspects.first()?.stay else survey.verdicts[0].stay }

pub view ReviewScreen(plate: Plate, survey: Survey) {
  var picked = first_pick(survey)

  // The stay that was picked may since have been removed, here or in another tab.
  live shown = if survey.pattern.has(@picked) { @picked } else { first_pick(survey) }

  task keep_what_is_shown {
    run while @shown != @picked

    @picked = @shown
  }

  <div class="review">
    <div class="stage dark">
      <div class="views">
        for side in Side.all {
          at = center(survey.pattern, @shown, side)
          <figure>
            <figcaption>"From {side.name}"</figcaption>
            <Zoomable class="with-zoom" label="{side.label} view">
              <Drawing pattern={survey.pattern} kind={plate.kind} side={side}>
                <Findings survey={survey} side={side} on.pick={@picked = value}/>
                <circle class="picked" cx={at.x} cy={at.y} r="20"/>
              </Drawing>
            </Zoomable>
          </figure>
        }
      </div>
      <Legend/>
    </div>
    <StayCard plate={plate} stay={@shown} strays={survey.strays}/>
    <section class="card suspects" aria-label="Suspects">
      <SuspectGroups survey={survey} picked={edit @picked}/>
      <StayField
        label="Find a stay"
        button="Find"
        among={survey.pattern.stays()}
        on.pick={@picked = value}
      />
    </section>
  </div>
}

view SuspectGroups(survey: Survey, edit picked: Stay) {
  alone = survey.suspects.filter(it => it.cluster is none)

  for cluster in survey.clusters {
    <div class="group">
      <h3>
        "Cluster {cluster.number} "
        <small>"{cluster.stays.size} stays, {cluster.broken} broken"</small>
      </h3>
      <Chips
        suspects={survey.suspects.filter(it => it.cluster == some(cluster.number))}
        picked={edit @picked}
      />
    </div>
  }
  if not alone.is_empty() {
    <div class="group">
      <h3>"On their own"</h3>
      <Chips suspects={alone} picked={edit @picked}/>
    </div>
  }
  if not survey.strays.is_empty() {
    <div class="group">
      <h3>"Not placed"</h3>
      <p>
        {survey.strays
          .map(it => "{it.call.label}, near {stray_place(it)}{or_next_row(it)}.")
          .join(" ")}
      </p>
    </div>
  } else if survey.suspects.is_empty() {
    <p class="muted">"Nothing has been called doubtful or broken so far."</p>
  }
}

view Chips(suspects: List<Suspect>, edit picked: Stay) {
  <div class="chips">
    for suspect in suspects key suspect.stay {
      <button aria-pressed={suspect.stay == @picked} on.click={@picked = suspect.stay}>
        <CallIcon call={suspect.call}/>{suspect.stay.name()}
      </button>
    }
  </div>
}
