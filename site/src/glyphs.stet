// The glyph for each call. Each has its own shape, so that it can be read without color.
import ./call { Call }

// For use inside an SVG, where it's centered on the origin.
pub view Glyph(call: Call?) {
  match call {
    none => <circle class="glyph-untested" r="8"/>
    some(:sound) => <circle class="glyph-sound" r="8"/>
    some(:doubtful) => {
      <path class="glyph-doubtful" d="M0 -12L12 9H-12Z"/>
      <path class="glyph-sign on-doubtful" d="M0 -4V1M0 6h0"/>
    }
    some(:broken) => {
      <circle class="glyph-broken" r="13"/>
      <path class="glyph-sign" d="M-5 -5L5 5M5 -5L-5 5"/>
    }
  }
}

pub view DisputeGlyph() {
  <circle class="glyph-dispute" r="7"/>
  <path class="glyph-dispute-sign" d="M-3.5 -1.6h7M-3.5 1.6h7M2 -4L-2 4"/>
}

// This goes round a stay's glyph. It's hatched, so that it doesn't rely on a printer's grays.
pub view Shade() {
  <path class="glyph-shade" d="M-18 -18H18V18H-18ZM0 -12a12 12 0 0 0 0 24a12 12 0 0 0 0 -24Z"/>
  <path
    class="glyph-hatch"
    d="M-18 -18H18V18H-18ZM-18 -9L-9 -18M-18 0L0 -18M-18 9L-13 4M4 -13L9 -18M-18 18L-10 10M10 -10L18 -18M-9 18L-4 13M13 -4L18 -9M0 18L18 0M9 18L18 9"
  />
}

// This goes under the glyph of a stay that the round has tapped.
pub view Tapped() { <circle class="glyph-tapped" r="17"/> }

pub view CallIcon(call: Call?) {
  <svg class="call-icon" viewBox="-15 -15 30 30" aria-hidden="true"><Glyph call={call}/></svg>
}

pub view Legend(shows_progress: Bool = false) {
  <ul class="legend" aria-label="What the marks mean">
    for call in Call.all {
      <li><CallIcon call={call}/>{call.label}</li>
    }
    <li><CallIcon call={none}/>"No result"</li>
    <li>
      <svg class="call-icon" viewBox="-10 -10 20 20" aria-hidden="true"><DisputeGlyph/></svg>
      "Tests disagree"
    </li>
    <li>
      <svg class="call-icon" viewBox="-19 -19 38 38" aria-hidden="true"><Shade/></svg>
      "Out of reach"
    </li>
    <li><span class="swatch cluster"></span>"Cluster"</li>
    <li><span class="swatch unconfirmed"></span>"Unconfirmed row"</li>
    <li><span class="swatch stray"></span>"Bad call, not placed"</li>
    if shows_progress {
      <li>
        <svg class="call-icon" viewBox="-19 -19 38 38" aria-hidden="true"><Tapped/></svg>
        "Tapped this round"
      </li>
    }
  </ul>
}
