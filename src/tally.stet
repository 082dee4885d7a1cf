// Notes which cleanups have had a run among their candidates.
import ./chains { Walk }
import ./site { Site }
import ./timetable { Arrival }
import ./tree { Id }

pub type Tally { runs: Set<Id> = Set(), pub readonly fed: Set<Size> = Set() }

pub fn Tally.new() -> Tally { Tally {} }

pub fn Tally.add_run(edit self, site: Site, id: Id) {
  claim @follows(old self, site)

  @runs.add(id)
  @count(site, id)
}

// Counts what's already there of a run's own names, such as a reused folder or that of its month.
pub fn Tally.add_reused(edit self, site: Site, arrival: Arrival) {
  claim @follows(old self, site)

  var path = arrival.path
  while path != arrival.run.fixed_folder {
    var walk = Walk(site.tree, site.tree.root(), path.text)
    if walk.advance(site.tree) is :ended(:reached(id)) { @add_run(site, id) }
    path = path.parent()
  }
}

// Call this when other cleanups have come to look in a folder.
pub fn Tally.recount(edit self, site: Site, folder: Id) {
  claim @follows(old self, site)

  for id in site.tree.nodes[folder].children {
    if @runs.has(id) and not site.removals.has(id) { @count(site, id) }
  }
}

// Only a folder or a file that it selects counts as a run for a cleanup.
pub spec fn Tally.follows(self, earlier: Tally, site: Site) -> Bool {
  every cleanup in @fed {
    earlier.fed.has(cleanup) or any node in site.tree.nodes {
      node.kind is not :link(_) and site.reach.selects(cleanup, node)
    }
  }
}

fn Tally.count(edit self, site: Site, id: Id) {
  node = site.tree.nodes[id]
  if node.kind is not :link(_) {
    @fed.extend(site.reach.matches_of(node).map(each => each.cleanup))
  }
}
