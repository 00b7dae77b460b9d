// The two notices that go under the sheet's totals, for lines that a reader might not turn to.
import ./call { Call }
import ./strays { Stray }
import ./survey { Survey }

pub fn not_placed_notice(strays: [Stray]) -> Text? {
  claim (result is none) == (every stray in strays { stray.call == :sound })

  var kinds = List<Text>()
  for call in [Call.broken, :doubtful] {
    count = strays.count(stray => stray.call == call)
    if count > 0 {
      kinds.push(count.with_noun("{call.name} call", "{call.name} calls"))
    }
  }

  if kinds.is_empty() { none } else { "Not placed: {kinds.join(" and ")}. See the work list." }
}

pub fn out_of_reach_notice(survey: Survey) -> Text? {
  claim (result is none)
    == (every verdict in survey.verdicts { not survey.is_left_untested(verdict) })

  count = survey.verdicts.count(verdict => survey.is_left_untested(verdict))
  if count == 0 { return none }
  "Out of reach: {count.with_noun("stay has", "stays have")} no result. See the work list."
}
