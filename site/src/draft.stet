// A plate that's being set up. Its grid is fixed once sounding begins, so that no name can ever
// come to mean another stay.
import json { Json }
import ./kinds { Kind }
import ./pattern { ColumnCount, Pattern, RowCount, Side, Stay }
import ./plate { Details, Plate }
import ./reach { OutOfReach }
import ./sounding { Sounding }

// `by_hand` says whether there's a stay at each place that's been clicked. It overrides the kind's
// usual shape, and so outlasts a change of size.
pub data Draft is Json {
  details: Details,
  kind: Kind,
  rows: RowCount,
  columns: ColumnCount,
  is_staggered: Bool = false,
  by_hand: Map<Stay, Bool> = Map(),
  side: Side = :inside,
  out_of_reach: OutOfReach = OutOfReach {},
}

pub fn Draft.new(kind: Kind) -> Draft {
  Draft { details: Details { name: "" }, kind, rows: kind.rows, columns: kind.columns }
}

// The same plate with no results, as for its next examination.
pub fn Draft.like(plate: Plate) -> Draft {
  pattern = plate.sounding.log.pattern
  Draft {
    details: plate.details,
    kind: plate.kind,
    rows: pattern.rows,
    columns: pattern.columns,
    is_staggered: pattern.is_staggered,
    by_hand: Map.of(pattern.places(), place => (place, pattern.has(place))),
    out_of_reach: plate.sounding.out_of_reach,
  }
}

pub fn Draft.has_usual_pattern(self) -> Bool {
  @pattern() == Draft(@kind).pattern() and @out_of_reach == OutOfReach {}
}

pub fn Draft.change_kind(edit self, kind: Kind) {
  self = Draft { ..Draft(kind), details: @details, side: @side }
}

pub fn Draft.pattern(self) -> Pattern {
  usual = @kind.pattern(@rows, @columns)
  gaps = usual.places().filter(place => not (@by_hand.get(place) else usual.has(place)))
  Pattern { rows: @rows, columns: @columns, is_staggered: @is_staggered, gaps: Set.of(gaps) }
}

pub fn Draft.toggle(edit self, place: Stay) { @by_hand[place] = not @pattern().has(place) }

pub fn Draft.plate(self, now: Moment) -> Plate {
  Plate {
    details: @details.tidied(@kind),
    kind: @kind,
    begun: now,
    sounding: Sounding(@pattern(), @side, out_of_reach: @out_of_reach.within(@pattern())),
  }
}
