// The totals for a plate. Each stay counts once, under its worst result. A bad call that isn't
// placed is no stay's result, and has a total of its own.
import ./call { Call }
import ./survey { Survey }

pub view Tally(survey: Survey) {
  <dl class="tally">
    for call in Call.all {
      <div><dt>{call.label}</dt><dd>"{survey.count(call)}"</dd></div>
    }
    <div><dt>"Not placed"</dt><dd>"{survey.strays.size}"</dd></div>
    <div><dt>"No result"</dt><dd>"{survey.count(none)}"</dd></div>
    <div><dt>"Clusters"</dt><dd>"{survey.clusters.size}"</dd></div>
    <div><dt>"Rows confirmed"</dt><dd>"{survey.confirmed_rows()} of {survey.rows.size}"</dd></div>
  </dl>
}
