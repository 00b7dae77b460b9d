// Sorts stays into groups of neighbors.
import ./pattern { Pattern, Stay }

// Each stay after the first is next to an earlier one, so the group is all in one piece.
pub spec fn is_joined(pattern: Pattern, group: [Stay]) -> Bool {
  every later in 1..group.size {
    any earlier in 0..later { pattern.are_neighbors(group[earlier], group[later]) }
  }
}

pub spec fn are_apart(pattern: Pattern, these: [Stay], those: [Stay]) -> Bool {
  every a in these {
    every b in those { not pattern.are_neighbors(a, b) }
  }
}

// Takes the first stay out of `rest`, with all that a chain of neighbors joins to it.
fn take_group(pattern: Pattern, edit rest: List<Stay>) -> List<Stay> {
  require not rest.is_empty()
  claim not result.is_empty() and is_joined(pattern, result)
  claim are_apart(pattern, result, rest)
  claim is_permutation(result + rest, old rest)

  var group: List<Stay> = [rest.remove(0)]
  var searched = 0
  while searched < group.size {
    // The members that have been searched have no neighbors left in `rest`.
    invariant is_joined(pattern, group) and are_apart(pattern, group[..searched], rest)
    invariant is_permutation(group + rest, old rest)

    member = group[searched]
    if rest.find_where(stay => pattern.are_neighbors(member, stay)) is some(at) {
      group.push(rest.remove(at))
    } else {
      searched += 1
    }
  }

  group
}

pub fn neighbor_groups(pattern: Pattern, stays: [Stay]) -> List<List<Stay>> {
  claim is_permutation(result.flat_map(group => group), stays)
  claim every group in result { not group.is_empty() and is_joined(pattern, group) }
  claim every later in 0..result.size {
    every earlier in 0..later { are_apart(pattern, result[earlier], result[later]) }
  }

  var rest: List<Stay> = stays
  var groups = List<List<Stay>>()
  while not rest.is_empty() {
    invariant is_permutation(groups.flat_map(group => group) + rest, stays)
    invariant every group in groups { are_apart(pattern, group, rest) }

    groups.push(take_group(pattern, edit rest))
  }

  groups
}
