// The stays that the inspector should look at again, with the most pressing first.
import ./call { Call }
import ./groups { are_apart, is_joined, neighbor_groups }
import ./logbook { Logbook, was_called }
import ./pattern { Stay, has_no_repeats }

// Two or more suspects that are next to each other. When a stay breaks its neighbors take its load,
// so these matter more than the same number of suspects would if they were scattered.
pub data Cluster { key number: Int, stays: List<Stay>, broken: Int }

pub data Suspect { stay: Stay, call: Call, cluster: Int? }

pub spec fn is_suspect(log: Logbook, stay: Stay) -> Bool {
  log.pattern.has(stay) and (was_called(log, stay, :doubtful) or was_called(log, stay, :broken))
}

fn suspect_stays(log: Logbook) -> List<Stay> {
  claim every stay: Stay { result.has(stay) == is_suspect(log, stay) }
  claim has_no_repeats(result)

  log.pattern.stays().filter(stay => log.verdict(stay) is some(:doubtful | :broken))
}

fn count_broken(log: Logbook, stays: [Stay]) -> Int {
  claim result == stays.count(stay => was_called(log, stay, :broken))

  stays.count(stay => log.verdict(stay) == some(Call.broken))
}

// Any two suspects that are neighbors are in the same one of these groups.
spec fn keeps_neighbors_together(log: Logbook, groups: [List<Stay>]) -> Bool {
  every a: Stay {
    every b: Stay {
      if is_suspect(log, a) and is_suspect(log, b) and log.pattern.are_neighbors(a, b) {
        any group in groups { group.has(a) and group.has(b) }
      }
    }
  }
}

fn suspect_groups(log: Logbook) -> List<List<Stay>> {
  claim keeps_neighbors_together(log, result)
  claim every group in result { group.size >= 2 and is_joined(log.pattern, group) }
  claim every group in result {
    every stay in group { is_suspect(log, stay) }
  }

  claim every later in 0..result.size {
    every earlier in 0..later { are_apart(log.pattern, result[earlier], result[later]) }
  }

  groups = neighbor_groups(log.pattern, suspect_stays(log))

  // Each suspect is in a group, and no two groups touch, so neighbors must share one.
  prove every stay: Stay {
    is_suspect(log, stay) == any group in groups { group.has(stay) }
  }

  prove keeps_neighbors_together(log, groups)
  groups.filter(group => group.size > 1)
}

// Two or more suspects, all in one piece, with the broken ones counted.
spec fn is_cluster(log: Logbook, cluster: Cluster) -> Bool {
  cluster.stays.size >= 2
    and (every stay in cluster.stays { is_suspect(log, stay) })
    and (any chain: List<Stay> {
      is_permutation(chain, cluster.stays) and is_joined(log.pattern, chain)
    })
    and cluster.broken == cluster.stays.count(stay => was_called(log, stay, :broken))
}

fn cluster_of(log: Logbook, group: List<Stay>, number: Int) -> Cluster {
  proved require group.size >= 2 and is_joined(log.pattern, group)
  proved require every stay in group { is_suspect(log, stay) }
  claim is_cluster(log, result)
  claim is_permutation(result.stays, group)

  Cluster {
    number,
    stays: group.sorted_by(stay => (stay.row, stay.column)),
    broken: count_broken(log, group),
  }
}

// The cluster with the most broken stays comes first, and then the largest.
pub fn find_clusters(log: Logbook) -> List<Cluster> {
  claim keeps_neighbors_together(log, result.map(cluster => cluster.stays))
  claim every at, cluster in result { is_cluster(log, cluster) and cluster.number == at + 1 }
  claim every later in 0..result.size {
    every earlier in 0..later {
      are_apart(log.pattern, result[earlier].stays, result[later].stays)
    }
  }

  claim every at in 1..result.size {
    (result[at - 1].broken, result[at - 1].stays.size) >= (result[at].broken, result[at].stays.size)
  }

  var found = suspect_groups(log)
  found.sort_by(group => (-count_broken(log, group), -group.size))

  // Ranking the groups changes only their order.
  prove keeps_neighbors_together(log, found)
  prove every later in 0..found.size {
    every earlier in 0..later { are_apart(log.pattern, found[earlier], found[later]) }
  }

  List.filled_by(found.size, at => cluster_of(log, found[at], at + 1))
}

// Stays in clusters come first, and then the lone ones. In each, broken goes before doubtful.
pub fn list_suspects(log: Logbook, clusters: [Cluster]) -> List<Suspect> {
  // Nothing that's heard later takes a bad stay off the list, or makes it look better there.
  claim every stay: Stay {
    if log.pattern.has(stay) and was_called(log, stay, :broken) {
      any listed in result { listed.stay == stay and listed.call == :broken }
    }
  }

  claim every stay: Stay {
    if log.pattern.has(stay) and was_called(log, stay, :doubtful) {
      any listed in result { listed.stay == stay }
    }
  }

  claim every listed in result {
    listed.call != :sound and was_called(log, listed.stay, listed.call)
  }

  claim every listed in result {
    log.pattern.has(listed.stay) and log.verdict(listed.stay) == some(listed.call)
  }

  claim every later in 0..result.size {
    every earlier in 0..later { result[earlier].stay != result[later].stay }
  }

  claim every listed in result {
    match listed.cluster {
      some(number) => any cluster in clusters {
        cluster.number == number and cluster.stays.has(listed.stay)
      }
      none => every cluster in clusters { not cluster.stays.has(listed.stay) }
    }
  }

  unsorted = suspect_stays(log).map(stay => Suspect {
    stay,
    call: if log.verdict(stay) == some(Call.broken) { :broken } else { :doubtful },
    cluster: clusters.first_where(cluster => cluster.stays.has(stay))?.number,
  })

  unsorted.sorted_by(it => (it.cluster is none, it.cluster else 0, it.call != :broken))
}
