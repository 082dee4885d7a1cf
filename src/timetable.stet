// Works out when and where each run that's still to come will land.
import ./chains
import ./rules { Run }
import ./run_paths { RunPath }
import ./survey { Survey }
import ./tree { Id }

// One cycle's run.
pub data Arrival {
  run: read Run,  // its line of the timetable
  at: Moment,
  path: RunPath,
  dangling: List<Id>,  // the links in its way that led nowhere at the survey
}

pub fn Arrival.new(run: Run, cycle: Moment) -> Arrival {
  Arrival { run, at: cycle + run.delay, path: run.path_at(cycle), dangling: [] }
}

// Returns the runs that land after `start` and before `end`, even those that began earlier.
pub fn arrivals(edit survey: Survey, runs: [Run], start: Moment, end: Moment) -> List<Arrival> {
  claim survey.continues(old survey)

  // No cycle is left out.
  claim every run in runs {
    every cycle in run.schedule.between(start - run.delay, end - run.delay) {
      any arrival in result {
        arrival.run.line == run.line and arrival.at == cycle + run.delay
      }
    }
  }

  var found = List<Arrival>()
  for run in runs {
    for cycle in run.schedule.between(start - run.delay, end - run.delay) {
      var arrival = Arrival(run, cycle)
      arrival.dangling = scout_run(edit survey, arrival.path, run.latest)
      found.push(arrival)
    }
  }

  found
}

// Scouts all that a run will write to, and returns the links in its way that dangle.
fn scout_run(edit survey: Survey, path: RunPath, latest: RunPath?) -> List<Id> {
  claim survey.continues(old survey)

  var dangling = List<Id>()
  if scout(edit survey, path) is some(id) { dangling.push(id) }
  if latest is some(link) {
    // That link itself may dangle, since it's replaced.
    _ = scout(edit survey, link)
    if scout(edit survey, link.parent()) is some(id) { dangling.push(id) }
  }

  dangling
}

// Adds as much of a path as exists to the survey, so that the playback can take the rest to be
// missing. If one of these names is a link that dangles, returns that.
fn scout(edit survey: Survey, path: RunPath) -> Id? {
  claim survey.continues(old survey)

  var folder = survey.tree.root()
  for name in path.names() {
    chain = chains.follow(edit survey, folder, name)
    match chain.end {
      :reached(inner) => folder = inner
      :dangling(_) => return chain.steps.first()
      :unreadable => return none
    }
  }

  none
}
