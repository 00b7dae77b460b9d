// What the assistant can do while a plate is being sounded.
import ./call { Call }
import ./pattern { End, Row, Side }
import ./sounding { Sounding }

pub type Move = hear(Call) | end_row | take_back | go_on | go_to(Row, End) | begin_round(Side)

pub fn Move.apply(self, edit sounding: Sounding) {
  match self {
    :hear(call) => sounding.hear(call)
    :end_row => sounding.end_row()
    :take_back => sounding.take_back()
    :go_on => sounding.go_on()
    :go_to(row, from) => sounding.go_to(row, from)
    :begin_round(side) => sounding.begin_round(side)
  }
}
