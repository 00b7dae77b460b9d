import ./pattern { Stay }

// Reads a name such as "C7".
pub fn stay(name: Str) -> Stay {
  number = name[1..].to_int() else panic("a stay's name ends in a number")
  Stay { row: Int(name[0] - 'A'), column: number - 1 }
}

pub fn names(stays: [Stay]) -> Text { stays.map(it => it.name()).join(" ") }
