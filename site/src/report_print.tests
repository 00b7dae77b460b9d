// Measurements of the sheet as it's laid out for print.
import test_tabs { BoundingBox, BrowserTab, css, open_tab }
import ./backup
import ./draft { Draft }
import ./geometry { pitch }
import ./helpers { marking, play }
import ./kinds { Kind }
import ./page_helpers { mark, open_example, open_file, open_grid, press_all }
import ./pattern { Side, row_letter }

with test_tabs

fn print_sheet(tab: BrowserTab) {
  tab.click("Report")
  tab.resize(720, 1000)
  tab.set_printing(true)
}

fn is_within(inner: BoundingBox, outer: BoundingBox) -> Bool {
  inner.x >= outer.x
    and inner.y >= outer.y
    and inner.x + inner.width <= outer.x + outer.width
    and inner.y + inner.height <= outer.y + outer.height
}

fn middle_x(box: BoundingBox) -> F64 { box.x + box.width / 2.0 }

// Measures both views of a plate whose top row has all its stays. Gives the columns' numbers.
fn check_labels(tab: BrowserTab, kind: Kind, rows: Int) -> Text {
  for side in Side.all {
    drawing = ".seen-{side.name}"
    frame = tab.bounding_box(css(drawing))
    boxes = tab.bounding_boxes(css("{drawing} text"))
    expect frame.x >= 0.0 and frame.x + frame.width <= 720.0
    for at, box in boxes {
      expect is_within(box, frame) and not boxes[..at].any(other => other.overlaps(box))
    }

    // A line of type that's 8 px is at least 9 px deep. The edges' names are turned on their side.
    expect tab.bounding_boxes(css("{drawing} text:not(.edge)")).all(box => box.height >= 8.99)
    expect tab.bounding_boxes(css("{drawing} .edge")).all(box => box.width >= 8.99)
    scale = tab.bounding_box(css("{drawing} [data-stay=A1] .reach")).width / F64(pitch)
    for group in ["letters", "edges"] {
      size = tab.attribute(css("{drawing} .{group}"), "font-size")?.to_float() else 0.0
      expect size * scale >= 8.0
    }

    expect tab.texts(css("{drawing} .edge")).sorted()
      == [kind.edge(:low), kind.edge(:high)].sorted()
    expect tab.texts(css("{drawing} text:not(.edge, .column-number)"))
      == List.filled_by(2 * rows, at => row_letter(at / 2))
    numbers = tab.bounding_boxes(css("{drawing} .column-number"))
    for at, number in tab.texts(css("{drawing} .column-number")) {
      stay = tab.bounding_box(css("{drawing} [data-stay=A{number}]"))
      expect (middle_x(numbers[at]) - middle_x(stay)).abs() < 1.0
    }
  }

  numbers = tab.texts(css(".seen-inside .column-number"))
  expect numbers == tab.texts(css(".seen-outside .column-number"))
  numbers.join(" ")
}

fn every_number(columns: Int) -> Text { List.filled_by(columns, at => "{at + 1}").join(" ") }

test "the printed labels can be read, on the largest plate and on a single row" {
  set_time_limit(240s)
  (rows, columns, numbers) = each(
    (26, 60, "1 5 10 15 20 25 30 35 40 45 50 55 60"),
    (18, 32, every_number(32)),
    (1, 5, every_number(5)),
  )
  tab = open_grid(rows, columns)
  print_sheet(tab)
  expect check_labels(tab, :other, rows) == numbers
}

// A throat plate's edges have the longest names.
test "no shape of plate has a printed label that's small, cut off or overlapped" {
  set_time_limit(240s)
  (rows, columns) = each((1, 1), (1, 60), (26, 1), (26, 10), (26, 11), (3, 46), (20, 48), (26, 60))
  tab = open_tab("/")
  tab.click("Set up a plate")
  tab.type("Kind of plate", "Throat plate")
  tab.type("Rows", "{rows}")
  tab.type("Columns", "{columns}")
  tab.click("Staggered rows")
  tab.click("Begin sounding")
  print_sheet(tab)

  fifths = List.filled_by(columns / 5, at => " {5 * at + 5}").join("")
  numbers = check_labels(tab, :throat, rows)
  expect numbers == every_number(columns) or (columns > 10 and numbers == "1{fifths}")
}

// The top rows have a broken pair in every third place, with a sound row under each.
fn open_clustered(rows: Int, columns: Int, is_staggered: Bool) -> BrowserTab {
  var plate = Draft { ..Draft(:other), rows, columns, is_staggered }.plate(Clock.now())
  for row in 0..min(rows, 11) {
    play(edit plate.sounding, (if row % 2 == 0 { "bbs" } else { "sss" }).repeat(columns / 3) + ".")
  }

  tab = open_tab("/")
  open_file(tab, backup.write(plate))
  tab
}

test "a cluster's printed number is at least 8 px, and hides no other label or bad stay" {
  set_time_limit(240s)
  (rows, columns, is_staggered, count) =
    each((26, 60, true, 120), (26, 3, false, 6), (1, 60, false, 20), (2, 3, false, 1))
  tab = open_clustered(rows, columns, is_staggered)
  print_sheet(tab)
  for side in Side.all {
    drawing = ".seen-{side.name}"
    scale = tab.bounding_box(css("{drawing} [data-stay=A1] .reach")).width / F64(pitch)
    size = tab.attribute(css("{drawing} .cluster-number:last-child"), "font-size")?.to_float()
    expect (size else 0.0) * scale >= 8.0

    frame = tab.bounding_box(css(drawing))
    numbers = tab.bounding_boxes(css("{drawing} .cluster-number text"))
    badges = tab.bounding_boxes(css("{drawing} .cluster-number rect"))
    others = tab.bounding_boxes(css("{drawing} :is(.letters text, .edge, .glyph-sign)"))
    expect numbers.size == count and numbers.all(box => box.height >= 8.99)
    for at, badge in badges {
      expect numbers[at].width <= badge.width and is_within(badge, frame)
      expect not badges[..at].any(it => it.overlaps(badge))
        and not others.any(it => it.overlaps(badge))
    }
  }
}

test "on the largest plate, a shaded stay that's bad is printed about twice as wide as a sound one" {
  set_time_limit(240s)
  var plate = Draft { ..Draft(:other), rows: 26, columns: 60 }.plate(Clock.now())
  play(edit plate.sounding, "sbsd" + "s".repeat(56) + ".")
  plate.sounding.mark(marking("A1 C60", Side.all))
  tab = open_tab("/")
  open_file(tab, backup.write(plate))
  print_sheet(tab)
  for side in Side.all {
    drawing = ".crowded .seen-{side.name}"
    sound = tab.bounding_box(css("{drawing} [data-stay=A1] .glyph-sound"))
    for (name, call) in [("A2", "broken"), ("A4", "doubtful")] {
      bad = tab.bounding_box(css("{drawing} [data-stay={name}] .glyph-{call}"))
      expect bad.width >= 1.9 * sound.width and bad.width >= 8.0
      expect is_within(bad, tab.bounding_box(css("{drawing} [data-stay={name}] .reach")))
      expect tab.is_visible(css("{drawing} [data-shaded={name}] .glyph-hatch"))
    }
  }
}

test "each line of the printed work list has its three tick boxes side by side, and whole" {
  set_time_limit(120s)
  tab = open_example()
  print_sheet(tab)
  cells = tab.bounding_boxes(css("td:has(.boxes)"))
  boxes = tab.bounding_boxes(css(".boxes span"))
  expect cells.size == 11 and boxes.size == 33
  for at, cell in cells {
    expect cell.x + cell.width <= 720.0
    expect boxes[3 * at..3 * at + 3].all(box => box.y == boxes[3 * at].y and is_within(box, cell))
  }
}

// Inside the usual margins, A4 is about 715 px wide, and Letter is about 980 px tall.
test "both views and the legend fit on the first page, under the notices and a warning" {
  set_time_limit(120s)
  tab = open_example()
  if each(false, true) {
    press_all(tab, "1111111.")
    mark(tab, "H4 H5", "Both sides")
    press_all(tab, "1")
  }

  print_sheet(tab)
  tab.resize(715, 980)
  legend = tab.bounding_box(css(".legend"))
  expect legend.y + legend.height - tab.bounding_box(css(".paper")).y <= 980.0
}
