// All that the screens and the report say about a plate, worked out once so that they agree.
import ./call { Call }
import ./logbook { Pass, RowState, was_called }
import ./pattern { Pattern, Stay }
import ./reach { OutOfReach }
import ./sounding { Sounding }
import ./stray_specs { has_bad_calls, is_stray_of, missed_none, names_tapped_stay }
import ./strays { Stray, strays_in, strays_in_open }
import ./suspects { Cluster, Suspect, find_clusters, list_suspects }

// A stay's result, which is the worst call in its tests, or none if it has no test.
pub data Verdict { key stay: Stay, call: Call?, is_disputed: Bool }

pub data Survey {
  pattern: Pattern,
  out_of_reach: OutOfReach,
  verdicts: List<Verdict>,
  rows: List<RowState>,
  clusters: List<Cluster>,
  suspects: List<Suspect>,
  strays: List<Stray>,
}

pub fn Survey.new(sounding: Sounding) -> Survey {
  spec pattern = sounding.log.pattern
  claim identical(result.pattern, pattern) and identical(result.out_of_reach, sounding.out_of_reach)
  claim result.verdicts.map(verdict => verdict.stay) == pattern.stays()
  claim every verdict in result.verdicts { verdict.call == sounding.log.verdict(verdict.stay) }
  claim every verdict in result.verdicts {
    verdict.is_disputed == sounding.log.is_disputed(verdict.stay)
  }

  claim result.rows.size == sounding.log.pattern.rows
  claim every row in 0..sounding.log.pattern.rows {
    result.rows[row] == sounding.log.row_state(row)
  }

  claim result.clusters == find_clusters(sounding.log)
  claim result.suspects == list_suspects(sounding.log, result.clusters)

  // Every bad stay is a suspect, under the call that it got or a worse one.
  claim every stay: Stay {
    every call: Call {
      if call != :sound and was_called(sounding.log, stay, call) {
        any listed in result.suspects {
          listed.stay == stay and (listed.call == call or listed.call == :broken)
        }
      }
    }
  }

  // A miscount never buries a bad call, even after the row has been tapped again.
  claim every pass in sounding.log.passes {
    if pass.surplus(pattern) != 0 {
      has_bad_calls(result.strays, pattern, pass, pass.surplus(pattern))
    }
  }

  // Nor does a row that's left open.
  spec open_surplus = max(sounding.pass.surplus(pattern), 0)
  claim if sounding.stage == :tapping {
    has_bad_calls(result.strays, pattern, sounding.pass, open_surplus)
  }

  claim every stray in result.strays {
    (sounding.stage == :tapping and is_stray_of(stray, pattern, sounding.pass, open_surplus))
      or any pass in sounding.log.passes {
        pass.surplus(pattern) != 0 and is_stray_of(stray, pattern, pass, pass.surplus(pattern))
      }
  }

  log = sounding.log
  clusters = find_clusters(log)
  var strays = log.passes.flat_map(pass => strays_in(log.pattern, pass))
  if sounding.is_mid_row() { strays.append(strays_in_open(log.pattern, sounding.pass)) }

  Survey {
    pattern: log.pattern,
    out_of_reach: sounding.out_of_reach,
    verdicts: log.pattern.stays()
      .map(stay => Verdict { stay, call: log.verdict(stay), is_disputed: log.is_disputed(stay) }),
    rows: log.row_states(),
    suspects: list_suspects(log, clusters),
    clusters,
    strays,
  }
}

// With none, this counts the stays that have no result yet.
pub fn Survey.count(self, call: Call?) -> Int { @verdicts.count(verdict => verdict.call == call) }

pub fn Survey.confirmed_rows(self) -> Int { @rows.count(state => state == :confirmed) }

// The stay has no result, and the hammer can't get at it from either side.
pub fn Survey.is_left_untested(self, verdict: Verdict) -> Bool {
  verdict.call is none and @out_of_reach.has_from_both(verdict.stay)
}

// If a row ran over just by extra taps, the inspector is sent to the stay that was really bad,
// unless it has been removed.
pub proof fn surplus_hides_no_stay(sounding: Sounding, pass: Pass, tapped: [Stay], at: Size) {
  spec pattern = sounding.log.pattern

  require sounding.log.passes.has(pass) or (sounding.stage == :tapping and sounding.pass == pass)
  require missed_none(tapped, pattern, pass) and pass.surplus(pattern) > 0
  require pass.calls.get(at) is some(some(:doubtful | :broken)) and pattern.has(tapped[at])

  claim if Survey(sounding) returns survey {
    any stray in survey.strays {
      some(stray.call) == pass.calls[at] and stray.near.has(tapped[at])
    }
  }

  prove every stray: Stray {
    if stray.position == at and is_stray_of(stray, pattern, pass, pass.surplus(pattern)) {
      stray.near.has(tapped[at])
    }
  } by {
    if is_stray_of(stray, pattern, pass, pass.surplus(pattern)) {
      names_tapped_stay(stray, pattern, pass, tapped)
    }
  }
}
