// A made-up plate to try the page on. It's been sounded once from inside, with a miscount in row H,
// and a second round from outside has got partway along row E.
import ./kinds { Kind }
import ./plate { Details, Plate }
import ./sounding { Sounding, Visit }

// Each line is a row, with a letter for each call in the order that it was heard.
const from_inside = """
  ssssssssssssssssss
  ssdbssssssssssssss
  ssssssssssssssbdss
  ssssssssssssssssss
  ssssssssssssssssss
  ssssssssssssssddss
  ssdsssssssssssssss
  sssssdssssssss
  ssssssssssss
  sdsssssss
  """

const from_outside = """
  ssssssssssssssssss
  sssssdssssssssbsss
  ssbbdsssssssssssss
  ssssssssssssssssss
  """

fn sound_rows(edit sounding: Sounding, rows: Str) {
  for row in rows.lines() {
    for letter in row.chars {
      sounding.hear(match letter {
        'b' => :broken
        'd' => :doubtful
        else => :sound
      })
    }

    sounding.end_row(Visit { id: "example" })
    sounding.go_on()
  }
}

pub fn example_plate(now: Moment) -> Plate {
  var sounding = Sounding(Kind.left_side.pattern(10, 18), :inside)
  sound_rows(edit sounding, from_inside)
  sounding.begin_round(:outside)
  sound_rows(edit sounding, from_outside)
  for _ in 0..11 { sounding.hear(:sound) }
  details = Details { name: "Left side", engine: "Example 0-6-0", inspector: "A. N. Other" }
  Plate { details, kind: :left_side, begun: now, sounding }
}
