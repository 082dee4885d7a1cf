// Looks for slips in the rules, which would make studies look safer than they are.
import ./chains
import ./evidence
import ./playback { Playback }
import ./rules { Rules, Run }
import ./run_paths { RunPath }
import ./survey { Survey }
import ./timetable

pub table Sign      | message: Str {
  never_due         | "is at a time that never comes"
  matches_nothing   | "matches nothing"
  matches_only_runs | "matches nothing that's there now, only runs to come"
  no_new_runs       | "keeps the newest, but matches no run that's to come"
  no_folder         | "puts its runs in a folder that isn't there"
  no_latest         | "has a `latest` link that isn't there"
}

pub data Doubt { line: Int, sign: Sign }

// `rules` are those that were played from `start` to `end`.
pub fn about_cleanups(rules: Rules, played: Playback, start: Moment, end: Moment) -> List<Doubt> {
  var signs = Map<Size, Sign>()
  for index, cleanup in rules.cleanups {
    sign = cleanup_sign(
      cleanup.schedule.comes_after(start),
      played.evidence.matching_disk.has(index),
      played.evidence.matching_runs.has(index),
      cleanup.policy is :keep_newest(_),
    )
    if sign is some(slip) { signs[index] = slip }
  }

  // Looking past the last day copies the tree, so it's only done if it can clear a rule.
  if signs.any((_, sign) => sign is :no_new_runs) {
    cleared = evidence.matching_with_next_runs(played, rules.runs, end)
    signs.retain((index, sign) => not (sign is :no_new_runs and cleared.has(index)))
  }

  signs.map((index, sign) => Doubt { line: rules.cleanups[index].line, sign })
}

// A run can't vouch for a pattern, since its path may have the same slip.
table cleanup_sign(comes: Bool, matches_now: Bool, matches_runs: Bool, counts: Bool) -> Sign? {
  false | _     | _     | _    => :never_due
  _     | false | false | _    => :matches_nothing
  _     | false | true  | _    => :matches_only_runs
  _     | true  | false | true => :no_new_runs
  _     | _     | _     | _    => none
}

pub fn about_runs(edit survey: Survey, runs: [Run], start: Moment) -> List<Doubt> {
  claim survey.continues(old survey)

  runs.filter_map(run => Doubt { line: run.line, sign: try run_sign(edit survey, run, start) })
}

fn run_sign(edit survey: Survey, run: Run, start: Moment) -> Sign? {
  if not run.schedule.comes_after(start) { return :never_due }
  if is_missing(edit survey, run.fixed_folder) { return :no_folder }
  if run.latest is some(link) and is_missing(edit survey, link) { return :no_latest }
  none
}

fn is_missing(edit survey: Survey, path: RunPath) -> Bool {
  chains.follow(edit survey, survey.tree.root(), path.text).end is :dangling(_)
}
