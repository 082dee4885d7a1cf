// Works out when and where each run that's still to come will land.
import ./chains
import ./rules { Output, Run }
import ./survey { Survey }
import ./tree { join }

// `path` and `latest` are absolute, with the links that lead to their folders resolved.
pub data Arrival { at: Moment, line: Int, path: Text, output: Output, latest: Text? }

// Returns the runs that land after `start` and before `end`, even those that began earlier.
pub fn arrivals(edit survey: Survey, runs: [Run], start: Moment, end: Moment) -> List<Arrival> {
  claim survey.continues(old survey)

  var found = List<Arrival>()
  for run in runs {
    for cycle in run.schedule.between(start - run.delay, end - run.delay) {
      path = settle(edit survey, run.names_at(cycle))
      latest = run.latest.map(names => settle(edit survey, names))
      found.push(Arrival {
        at: cycle + run.delay,
        line: run.line,
        path,
        output: run.output,
        latest,
      })
    }
  }

  found
}

// Returns where these names lead from the root, without following the last. It adds as much of the
// path as exists to the survey, so that the playback can take the rest to be missing.
fn settle(edit survey: Survey, names: [Text]) -> Text {
  claim survey.continues(old survey)

  var folder = survey.tree.root(), used = 0
  while used < names.size - 1 and chains.enter(edit survey, folder, names[used]) is some(inner) {
    folder = inner
    used += 1
  }

  _ = survey.look(folder, names[used])
  join(survey.tree.nodes[folder].path, names[used..].join("/"))
}
