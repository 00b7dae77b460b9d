// The room round a plate's drawing, and the size of the labels that go in it.
import ./geometry { pitch, right_x, row_y }
import ./kinds { Kind }
import ./pattern { Pattern }

// A drawing is printed in at most 720 px by 80 mm (report.css). These leave a little to spare.
const sheet_width = 700
const sheet_height = 300
const least_printed_px = 8

// Type that's any larger would crowd the letters of two rows.
const usual_type = 12
const largest_type = 31
type TypeSize = Int where usual_type <= it <= largest_type

pub const usual_cluster_size = 13

// These are in the drawing's units. `edge_size` is for the edges' names, `letter_size` for the
// rows' letters and the columns' numbers, and `cluster_size` for the clusters' numbers.
pub data Frame {
  left: Int,
  top: Int,
  width: Int,
  height: Int,
  edge_size: Int,
  letter_size: Int,
  cluster_size: Int,
}

pub fn Frame.new(pattern: Pattern, kind: Kind, edge_size: TypeSize = usual_type) -> Frame {
  letter_size = max(edge_size, 15)
  margin = 66 + 2 * edge_size
  last_row = row_y(pattern.rows - 1)

  // An edge's name runs along the plate's side, and can be longer than that side.
  name_length = max(kind.low_edge.char_count(), kind.high_edge.char_count()) * edge_size
  overhang = (name_length - last_row) / 2
  above = max(32 + 2 * letter_size, overhang)
  Frame {
    left: -margin,
    top: -above,
    width: right_x(pattern) + 2 * margin,
    height: above + last_row + max(38, overhang),
    edge_size,
    letter_size,
    cluster_size: max(edge_size, usual_cluster_size),
  }
}

// A large plate is shrunk to fit the sheet, so its type is made larger by just enough.
pub fn Frame.for_sheet(pattern: Pattern, kind: Kind) -> Frame {
  spec least = min(result.edge_size, min(result.letter_size, result.cluster_size))
  claim least * sheet_width >= least_printed_px * result.width
  claim least * sheet_height >= least_printed_px * result.height

  for size in usual_type..largest_type {
    frame = Frame(pattern, kind, edge_size: size)
    if size * sheet_width >= least_printed_px * frame.width
        and size * sheet_height >= least_printed_px * frame.height {
      return frame
    }
  }

  Frame(pattern, kind, edge_size: largest_type)
}

// Whether the stays are printed less than about 20 px apart.
pub fn Frame.is_crowded(self) -> Bool { @edge_size * 20 > least_printed_px * pitch }

// Two digits and a space take up to 1.6 times their type's size, and are first side by side at 11.
pub fn Frame.shows_number(self, pattern: Pattern, number: Int) -> Bool {
  do_all_fit = pattern.columns <= 10 or @letter_size * 16 <= pitch * 10
  do_all_fit or number == 1 or number % 5 == 0
}
