// The stays that the inspector should look at again, with the most pressing first.
import ./call { Call }
import ./groups { neighbor_groups }
import ./logbook { Logbook, was_called }
import ./pattern { Stay }

// Two or more suspects that are next to each other. When a stay breaks its neighbors take its load,
// so these matter more than the same number of suspects would if they were scattered.
pub data Cluster { key number: Int, stays: List<Stay>, broken: Int }

pub data Suspect { stay: Stay, call: Call, cluster: Int? }

fn suspect_stays(log: Logbook) -> List<Stay> {
  claim every stay: Stay {
    result.has(stay) == (log.pattern.has(stay) and log.verdict(stay) is some(:doubtful | :broken))
  }

  log.pattern.stays().filter(stay => log.verdict(stay) is some(:doubtful | :broken))
}

fn count_broken(log: Logbook, stays: [Stay]) -> Int {
  stays.count(stay => log.verdict(stay) == some(Call.broken))
}

// The cluster with the most broken stays comes first, and then the largest.
pub fn find_clusters(log: Logbook) -> List<Cluster> {
  var found = neighbor_groups(log.pattern, suspect_stays(log)).filter(group => group.size > 1)
  found.sort_by(group => (-count_broken(log, group), -group.size))
  List.filled_by(found.size, at => Cluster {
    number: at + 1,
    stays: found[at].sorted_by(stay => (stay.row, stay.column)),
    broken: count_broken(log, found[at]),
  })
}

// Stays in clusters come first, and then the lone ones. In each, broken goes before doubtful.
pub fn list_suspects(log: Logbook, clusters: [Cluster]) -> List<Suspect> {
  // Nothing that's heard later takes a bad stay off the list, or makes it look better there.
  claim every stay: Stay {
    if log.pattern.has(stay) and was_called(log, stay, :broken) {
      any listed in result { listed.stay == stay and listed.call == :broken }
    }
  }

  claim every stay: Stay {
    if log.pattern.has(stay) and was_called(log, stay, :doubtful) {
      any listed in result { listed.stay == stay }
    }
  }

  claim every listed in result {
    listed.call != :sound and was_called(log, listed.stay, listed.call)
  }

  unsorted = suspect_stays(log).map(stay => Suspect {
    stay,
    call: if log.verdict(stay) == some(Call.broken) { :broken } else { :doubtful },
    cluster: clusters.first_where(cluster => cluster.stays.has(stay))?.number,
  })

  unsorted.sorted_by(it => (it.cluster is none, it.cluster else 0, it.call != :broken))
}
