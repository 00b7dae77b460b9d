// A plate as it's seen from one side. `Drawing` is the bare metal, and the rest are layers for it.
import ./frame { Frame, usual_cluster_size }
import ./geometry { Point, center, links, openings, outline, pitch, right_x, row_y }
import ./kinds { Kind }
import ./glyphs { DisputeGlyph, Glyph, Shade, Tapped }
import ./pattern { Pattern, Row, Side, Stay, row_letter }
import ./reach { OutOfReach }
import ./strays { Stray }
import ./survey { Survey }

pub view Drawing(
  pattern: Pattern,
  kind: Kind,
  side: Side,
  is_for_sheet: Bool = false,
  children: view(),
) {
  frame = if is_for_sheet { Frame.for_sheet(pattern, kind) } else { Frame(pattern, kind) }

  <svg
    class="drawing seen-{side.name}"
    viewBox="{frame.left} {frame.top} {frame.width} {frame.height}"
    style.max-width="{frame.width * 3 / 2}px"
    role="img"
    aria-label="The plate from {side.name}"
  >
    <Metal pattern={pattern} side={side}/>
    <Labels pattern={pattern} kind={kind} side={side} frame={frame}/>
    children()
  </svg>
}

// A staggered plate is two square ones, half a pitch apart, so that its edges don't zigzag.
view Metal(pattern: Pattern, side: Side) {
  live edge = outline(Pattern { ..pattern, is_staggered: false }, pattern.stays(), side)
  live holes = openings(pattern).map(patch => outline(pattern, patch, side)).join("")

  stagger = right_x(pattern) % pitch

  <path class="rim" d={@edge}/>
  <path class="rim" d={@edge} transform="translate({stagger} 0)"/>
  <path class="metal" d={@edge}/>
  <path class="metal" d={@edge} transform="translate({stagger} 0)"/>
  <path class="hole-rim" d={@holes}/>
  <path class="hole" d={@holes}/>
}

view Labels(pattern: Pattern, kind: Kind, side: Side, frame: Frame) {
  right = right_x(pattern)
  middle = row_y(pattern.rows - 1) / 2
  edge_x = frame.left + frame.edge_size

  <g class="letters" font-size={frame.letter_size}>
    for column in 0..pattern.columns {
      if not frame.shows_number(pattern, column + 1) { continue }
      x = center(pattern, Stay { row: 0, column }, side).x
      <text class="column-number" x={x} y={-31 - frame.letter_size}>"{column + 1}"</text>
    }
    for row in 0..pattern.rows {
      <text x="-50" y={row_y(row)}>{row_letter(row)}</text>
      <text x={right + 50} y={row_y(row)}>{row_letter(row)}</text>
    }
  </g>
  <g class="edges" font-size={frame.edge_size}>
    <text class="edge" transform="translate({edge_x} {middle}) rotate(-90)">
      {kind.edge(side.left_end())}
    </text>
    <text class="edge" transform="translate({right - edge_x} {middle}) rotate(90)">
      {kind.edge(side.left_end().other())}
    </text>
  </g>
}

// `on.pick` is for the pointer. A screen that uses it also has a StayField, for the keyboard.
pub view Findings(
  survey: Survey,
  side: Side,
  cluster_size: Int = usual_cluster_size,
  progress: Set<Stay> = Set(),
  on.pick: Stay,
) {
  pattern = survey.pattern

  for row, state in survey.rows key row {
    if state is :unconfirmed(_, _) { <UnconfirmedBand pattern={pattern} row={row}/> }
  }
  for cluster in survey.clusters {
    halo = links(pattern, cluster.stays, side)
    <path class="halo-edge" d={halo}/>
    <path class="halo" d={halo}/>
  }
  for stay in progress key stay {
    at = center(pattern, stay, side)
    <g class="tapped" data-tapped={stay.name()} transform="translate({at.x} {at.y})"><Tapped/></g>
  }
  <Shading pattern={pattern} out_of_reach={survey.out_of_reach} side={side}/>
  for index, stray in survey.strays key index {
    <StrayRing pattern={pattern} stray={stray} side={side}/>
  }
  for verdict in survey.verdicts {
    at = center(pattern, verdict.stay, side)
    <g
      class="stay"
      role="presentation"
      data-stay={verdict.stay.name()}
      data-call={verdict.call}
      transform="translate({at.x} {at.y})"
      on.click={on.pick(verdict.stay)}
    >
      <circle class="reach" r={pitch / 2}/>
      <Glyph call={verdict.call}/>
      if verdict.is_disputed {
        <g class="disputed" transform="translate(11 -11)"><DisputeGlyph/></g>
      }
    </g>
  }
  for cluster in survey.clusters {
    centers = cluster.stays.map(stay => center(pattern, stay, side))
    at = centers.min_by(point => (point.y, point.x)) else continue
    <ClusterNumber number={cluster.number} corner={at} size={cluster_size}/>
  }
}

// It sits above and to the left of its cluster's top left stay. Large type grows upward, over that
// stay's neighbors, since none of those is a suspect. It keeps clear of the rows' letters.
view ClusterNumber(number: Int, corner: Point, size: Int) {
  half_height = max(10, (size + 1) / 2)
  half_width = max(half_height, "{number}".size * size * 3 / 10 + size / 6)
  (x, y) = (corner.x - 20 + max(half_width - 14, 0), corner.y - 10 - half_height)

  <g class="cluster-number" transform="translate({x} {y})" font-size={size}>
    <rect
      x={-half_width}
      y={-half_height}
      width={2 * half_width}
      height={2 * half_height}
      rx={half_height}
    />
    <text>"{number}"</text>
  </g>
}

pub view Shading(pattern: Pattern, out_of_reach: OutOfReach, side: Side) {
  for stay in pattern.stays().filter(it => out_of_reach.has(it, side)) key stay {
    at = center(pattern, stay, side)
    <g class="shade" data-shaded={stay.name()} transform="translate({at.x} {at.y})"><Shade/></g>
  }
}

view UnconfirmedBand(pattern: Pattern, row: Row) {
  <rect
    class="unconfirmed"
    x="-64"
    y={row_y(row) - 17}
    width={right_x(pattern) + 128}
    height="34"
    rx="6"
  />
}

view StrayRing(pattern: Pattern, stray: Stray, side: Side) {
  across = stray.near.map(stay => center(pattern, stay, side).x)
  left = across.min() else return
  right = across.max() else return

  <rect
    class="stray"
    data-heard={stray.call}
    x={left - 16}
    y={row_y(stray.row) - 14}
    width={right - left + 32}
    height="28"
    rx="14"
  />
}
