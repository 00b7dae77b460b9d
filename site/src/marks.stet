// The mark for each call. Each has its own shape, so that it can be read without color.
import ./call { Call }

// For use inside an SVG, where it's centered on the origin.
pub view Glyph(call: Call?) {
  match call {
    none => <circle class="glyph-untested" r="8"/>
    some(:sound) => <circle class="glyph-sound" r="8"/>
    some(:doubtful) => {
      <path class="glyph-doubtful" d="M0 -12L12 9H-12Z"/>
      <path class="glyph-sign on-doubtful" d="M0 -4V1M0 6h0"/>
    }
    some(:broken) => {
      <circle class="glyph-broken" r="13"/>
      <path class="glyph-sign" d="M-5 -5L5 5M5 -5L-5 5"/>
    }
  }
}

pub view DisputeGlyph() {
  <circle class="glyph-dispute" r="7"/>
  <path class="glyph-dispute-sign" d="M-3.5 -1.6h7M-3.5 1.6h7M2 -4L-2 4"/>
}

pub view CallIcon(call: Call?) {
  <svg class="call-icon" viewBox="-15 -15 30 30" aria-hidden="true"><Glyph call={call}/></svg>
}

pub view Legend() {
  <ul class="legend" aria-label="What the marks mean">
    for call in Call.all {
      <li><CallIcon call={call}/>{call.label}</li>
    }
    <li><CallIcon call={none}/>"No result"</li>
    <li>
      <svg class="call-icon" viewBox="-10 -10 20 20" aria-hidden="true"><DisputeGlyph/></svg>
      "Tests disagree"
    </li>
    <li><span class="swatch cluster"></span>"Cluster"</li>
    <li><span class="swatch unconfirmed"></span>"Unconfirmed row"</li>
    <li><span class="swatch stray"></span>"Bad call, not placed"</li>
  </ul>
}
