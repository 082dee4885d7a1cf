// Finds which cleanups match something on the disk, and which match a run. That only decides
// whether a rule is doubted, and has no say in what's removed.
//
// A cleanup *matches a run* if it ever selects one of that run's *outputs*. Those are the folders
// and files that the run makes, and those that it reuses below its line's fixed folder.
import ./chains { Walk }
import ./playback { Obstacle, Playback }
import ./rules { Run }
import ./site { Site }
import ./timetable { Arrival }
import ./tree { Id }

// A cleanup is known by its position among the cleanups.
pub type Evidence {
  pub readonly matching_disk: Set<Size> = Set(),
  pub readonly matching_runs: Set<Size> = Set(),
  outputs: Set<Id> = Set(),
}

pub fn Evidence.new() -> Evidence { Evidence {} }

// Call this once the patterns have been matched, and before anything is played.
pub fn Evidence.note_start(edit self, site: Site) {
  for cleanup, candidates in site.candidates {
    if not candidates.is_empty() { @matching_disk.add(cleanup) }
  }
}

pub fn Evidence.note_output(edit self, site: Site, id: Id) {
  claim @follows(old self, site)

  @outputs.add(id)
  @note_matches(site, id)
}

// Notes the outputs that are there before a run lands, such as the folder of its month.
pub fn Evidence.note_reused(edit self, site: Site, arrival: Arrival) {
  claim @follows(old self, site)

  var path = arrival.path
  while path != arrival.run.fixed_folder {
    var walk = Walk(site.tree, site.tree.root(), path.text)
    if walk.advance(site.tree) is :ended(:reached(id)) { @note_output(site, id) }
    path = path.parent()
  }
}

// Call this when other cleanups have come to look in a folder.
pub fn Evidence.note_rematched(edit self, site: Site, folder: Id) {
  claim @follows(old self, site)

  for id in site.tree.nodes[folder].children {
    if @outputs.has(id) and not site.removals.has(id) { @note_matches(site, id) }
  }
}

// Only a folder or a file that it selects counts as a run for a cleanup.
pub spec fn Evidence.follows(self, earlier: Evidence, site: Site) -> Bool {
  every cleanup in @matching_runs {
    earlier.matching_runs.has(cleanup) or any node in site.tree.nodes {
      node.kind is not :link(_) and site.reach.selects(cleanup, node)
    }
  }
}

fn Evidence.note_matches(edit self, site: Site, id: Id) {
  node = site.tree.nodes[id]
  if node.kind is not :link(_) {
    @matching_runs.extend(site.reach.matches_of(node).map(each => each.cleanup))
  }
}

// Returns the cleanups that match a run, if each line's first run from `end` on counts too. Those
// land on a copy of what was played, so they remove nothing.
pub fn matching_with_next_runs(played: Playback, runs: [Run], end: Moment) -> Set<Size> {
  var trial = copy played
  for arrival in next_arrivals(runs, end) {
    trial.land(arrival) catch Obstacle(_) {}  // That's bad input only for a run that's played.
    trial.rematch()
  }

  trial.refuse_guesses()
  trial.evidence.matching_runs
}

// Returns the first run of each line from `end` on, in order of time. So that `latest` links are
// where they'd be for each of those, it includes the runs that last moved them.
fn next_arrivals(runs: [Run], end: Moment) -> List<Arrival> {
  firsts = runs.filter_map(run => first_landing(run, end))
  var found = List<Arrival>()
  for run in runs {
    first = first_landing(run, end) else continue
    moments = if run.latest is none { [first] } else { firsts.filter(at => at >= first) }
    cycles = Set.of(moments.filter_map(at => run.schedule.last_by(at - run.delay)))
    found.append(cycles.map(cycle => Arrival(run, cycle)))
  }

  found.sorted_by(arrival => arrival.at)
}

fn first_landing(run: Run, from: Moment) -> Moment? {
  run.schedule.first_from(from - run.delay).map(cycle => cycle + run.delay)
}
