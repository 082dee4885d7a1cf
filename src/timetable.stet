// Works out when and where each run that's still to come will land.
import ./chains
import ./rules { Output, Run }
import ./survey { Survey }
import ./tree { Id }

// `path` and `latest` are absolute, and may lead through links.
pub data Arrival {
  at: Moment,
  line: Int,
  path: Text,
  own_names: Size,  // how many end the path: those from the first with a %, or else the last
  output: Output,
  latest: Text?,
  dangling: List<Id>,  // the links in its way that led nowhere at the survey
}

// Returns the runs that land after `start` and before `end`, even those that began earlier.
pub fn arrivals(edit survey: Survey, runs: [Run], start: Moment, end: Moment) -> List<Arrival> {
  claim survey.continues(old survey)

  // No cycle is left out.
  claim every run in runs {
    every cycle in run.schedule.between(start - run.delay, end - run.delay) {
      any arrival in result { arrival.line == run.line and arrival.at == cycle + run.delay }
    }
  }

  var found = List<Arrival>()
  for run in runs {
    for cycle in run.schedule.between(start - run.delay, end - run.delay) {
      names = run.names_at(cycle)
      var dangling = List<Id>()
      if scout(edit survey, names) is some(link) { dangling.push(link) }
      if run.latest is some(latest) {
        // That link itself may dangle, since it's replaced.
        _ = scout(edit survey, latest)
        if scout(edit survey, latest[..latest.size - 1]) is some(link) { dangling.push(link) }
      }

      found.push(arrival_of(run, cycle, dangling))
    }
  }

  found
}

// Returns the first run of each line from `end` on, in order of time. So that `latest` links are
// where they'd be for each of those, it includes the runs that last moved them.
pub fn next_arrivals(runs: [Run], end: Moment) -> List<Arrival> {
  firsts = runs.filter_map(run => first_landing(run, end))
  var found = List<Arrival>()
  for run in runs {
    first = first_landing(run, end) else continue
    moments = if run.latest is none { [first] } else { firsts.filter(at => at >= first) }
    cycles = Set.of(moments.filter_map(at => run.schedule.last_by(at - run.delay)))
    found.append(cycles.map(cycle => arrival_of(run, cycle, [])))
  }

  found.sorted_by(arrival => arrival.at)
}

fn first_landing(run: Run, from: Moment) -> Moment? {
  run.schedule.first_from(from - run.delay).map(cycle => cycle + run.delay)
}

fn arrival_of(run: Run, cycle: Moment, take dangling: List<Id>) -> Arrival {
  names = run.names_at(cycle)
  Arrival {
    at: cycle + run.delay,
    line: run.line,
    path: path_of(names),
    own_names: names.size - run.fixed_folder().size,
    output: run.output,
    latest: run.latest.map(latest => path_of(latest)),
    dangling,
  }
}

fn path_of(names: [Text]) -> Text { "/{names.join("/")}" }

// Adds as much of a path as exists to the survey, so that the playback can take the rest to be
// missing. If one of these names is a link that dangles, returns that.
fn scout(edit survey: Survey, names: [Text]) -> Id? {
  claim survey.continues(old survey)

  var folder = survey.tree.root()
  for name in names {
    chain = chains.follow(edit survey, folder, name)
    match chain.end {
      :reached(inner) => folder = inner
      :dangling(_) => return chain.steps.first()
      :unreadable => return none
    }
  }

  none
}
