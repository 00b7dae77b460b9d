// The layer of a drawing that shows the inspector's place.
import ./call { Call }
import ./geometry { center, path_through }
import ./glyphs { Glyph }
import ./pattern { Side }
import ./sounding { Sounding }

// This goes under the glyphs, and lights up the row that's being tapped.
pub view Trail(sounding: Sounding, side: Side) {
  if sounding.stage != :tapping { return }

  pattern = sounding.log.pattern
  route = sounding.pass.route(pattern)
  reached = min(sounding.pass.calls.size + 1, route.size)

  <path class="trail" d={path_through(pattern, route, side)}/>
  <path class="trail" d={path_through(pattern, route[..reached], side)}/>
}

// A call in the open row is drawn at once, but never over a result that's as bad or worse.
fn outranks(call: Call, verdict: Call?) -> Bool { Int(call) > Int(verdict else return true) }

pub view Cursor(sounding: Sounding, side: Side) {
  pattern = sounding.log.pattern

  for position, stay in sounding.pass.route(pattern) key stay {
    heard = sounding.pass.calls.get(position) else continue
    call = heard else continue
    if sounding.stage == :tapping and outranks(call, sounding.log.verdict(stay)) {
      at = center(pattern, stay, side)
      <g class="pending" data-pending={stay.name()} transform="translate({at.x} {at.y})">
        <Glyph call={call}/>
      </g>
    }
  }
  if sounding.cursor() is some(stay) {
    at = center(pattern, stay, side)
    <g class="cursor" style.translate="{at.x}px {at.y}px">
      <circle r="17"/>
      <path class.leftward={sounding.pass.from != side.left_end()} d="M21 -7L29 0L21 7Z"/>
    </g>
  }
}
