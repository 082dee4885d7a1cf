// Works out which folders each cleanup looks in, and so which names it can remove.
import ./chains
import ./rules { Cleanup, Only }
import ./survey { Survey }
import ./tree { Id, Kind, Node, join, name_at }

// How far one cleanup's pattern has got, and by what path, which may lead through links.
data Progress { cleanup: Size, position: Size, path: Text }

// A cleanup's pattern found its way into `folder` through this link.
pub data Detour { cleanup: Size, link: Id, folder: Id }

pub type Reach {
  pub readonly cleanups: List<Cleanup>,
  pub readonly detours: List<Detour> = [],
  folders: Map<Id, List<Progress>> = Map(),
  surveyed: Map<Text, Id> = Map(),  // so that a folder that's made again is still looked in
}

// Whether a cleanup's pattern and options take in this node, whatever its time.
pub spec fn Reach.selects(self, cleanup: Int, node: Node) -> Bool {
  parent = node.parent else return false
  above = @folders.get(parent) else return false
  matching(@cleanups, above, node.path, node.kind) returns _
    and any index in matching(@cleanups, above, node.path, node.kind) { index == cleanup }
}

// The path by which a cleanup knows a node that it selects.
pub spec fn Reach.spelling(self, cleanup: Int, node: Node) -> Text {
  parent = node.parent else return ""
  above = @folders.get(parent) else return ""
  index = Size.of(cleanup) else return ""
  if not (spell(@cleanups, above, index, node.path) returns _) { return "" }
  spell(@cleanups, above, index, node.path)
}

// Adds all that the cleanups can match to the survey.
pub fn explore(edit survey: Survey, take cleanups: List<Cleanup>) -> Reach {
  claim identical(result.cleanups, cleanups) and survey.continues(old survey)

  var reach = Reach { cleanups }
  for cleanup in 0..reach.cleanups.size { reach.explore_one(edit survey, cleanup) }
  reach
}

// A folder to look in, and the links that its name led through.
data Visit { folder: Id, progress: Progress, links: List<Id> }

fn Reach.explore_one(edit self, edit survey: Survey, cleanup: Size) {
  claim identical(@cleanups, old @cleanups) and survey.continues(old survey)

  pattern = @cleanups[cleanup].pattern

  // What's behind a link waits at the back, so that each folder is found by the fewest links.
  var pending = Deque<Visit>()
  for position in pattern.starts {
    progress = Progress { cleanup, position, path: "/" }
    pending.push_back(Visit { folder: survey.tree.root(), progress, links: [] })
  }

  while pending.pop_front() is some(Visit { folder, progress, links }) {
    invariant survey.continues(old survey)

    if not mark(edit @folders.get_or_insert(folder, []), progress) { continue }
    @surveyed[survey.tree.nodes[folder].path] = folder
    @detours.append(links.map(link => Detour { cleanup, link, folder }))

    entries: List<Id> = match pattern.parts[progress.position] {
      :exact(name) => if survey.look(folder, name) is :found(id) { [id] } else { [] }
      :wild(_) | :any_depth => survey.list(folder)
      :end => panic("a match isn't entered")
    }

    for id in entries {
      invariant survey.continues(old survey)

      name = "{survey.tree.nodes[id].name()}"
      for next in pattern.advance(progress.position, name, survey.tree.nodes[id].kind is :folder) {
        invariant survey.continues(old survey)

        if pattern.parts[next] is :end { continue }
        (inner, passed) = chains.enter(edit survey, folder, name) else continue
        further = Progress { cleanup, position: next, path: join(progress.path, name) }
        visit = Visit { folder: inner, progress: further, links: passed }
        if passed.is_empty() { pending.push_front(visit) } else { pending.push_back(visit) }
      }
    }
  }
}

// Lets the cleanups look in a folder that a run has just made.
pub fn Reach.extend_into(edit self, folder: Id, node: Node) {
  // That changes nothing outside the folder.
  claim identical(@cleanups, old @cleanups)
  claim every cleanup in 0..@cleanups.size {
    every other: Node {
      other.parent == folder
        or (@selects(cleanup, other) == (old self).selects(cleanup, other)
          and @spelling(cleanup, other) == (old self).spelling(cleanup, other))
    }
  }

  var known = List<Progress>()
  if @surveyed.get(node.path) is some(former) { known = @folders[former] }
  if node.parent is some(parent) and @folders.get(parent) is some(above) {
    for progress in advance(@cleanups, above, node.path, node.kind) {
      if not is_match(@cleanups, progress) { _ = mark(edit known, progress) }
    }
  }

  @folders[folder] = known
}

// Returns false if the pattern had got that far already, by any path.
fn mark(edit known: List<Progress>, progress: Progress) -> Bool {
  if known.any(each => each.cleanup == progress.cleanup and each.position == progress.position) {
    return false
  }

  known.push(progress)
  true
}

// Returns the cleanups for which this node is a candidate.
pub fn Reach.cleanups_of(self, node: Node) -> List<Size> {
  claim every cleanup: Size { result.has(cleanup) == @selects(cleanup, node) }
  claim every cleanup in result { cleanup < @cleanups.size }

  parent = node.parent else return []
  above = @folders.get(parent) else return []
  matching(@cleanups, above, node.path, node.kind)
}

pub fn Reach.path_for(self, cleanup: Size, node: Node) -> Text {
  claim result == @spelling(cleanup, node)

  parent = node.parent else panic("the root is never a candidate")
  spell(@cleanups, @folders[parent], cleanup, node.path)
}

fn spell(cleanups: [Cleanup], above: [Progress], cleanup: Size, path: Str) -> Text {
  pattern = cleanups[cleanup].pattern
  folder = above.first_where(each => each.cleanup == cleanup and pattern.can_finish(each.position))
    else panic("the cleanup selects it")
  join(folder.path, name_at(path))
}

// `above` is how far the patterns had got in the folder that holds `path`.
fn matching(cleanups: [Cleanup], above: [Progress], path: Str, kind: Kind) -> List<Size> {
  var found = List<Size>()
  for progress in advance(cleanups, above, path, kind) {
    if is_match(cleanups, progress) and admits(cleanups[progress.cleanup].only, kind) {
      found.push_unique(progress.cleanup)
    }
  }

  found
}

fn advance(cleanups: [Cleanup], above: [Progress], path: Str, kind: Kind) -> List<Progress> {
  above.flat_map(before => {
    pattern = cleanups[before.cleanup].pattern
    positions = pattern.advance(before.position, name_at(path), kind is :folder)
    positions.map(position => Progress {
      ..before,
      position,
      path: join(before.path, name_at(path)),
    })
  })
}

fn is_match(cleanups: [Cleanup], progress: Progress) -> Bool {
  cleanups[progress.cleanup].pattern.parts[progress.position] is :end
}

fn admits(only: Only?, kind: Kind) -> Bool {
  match only {
    none => true
    some(:files) => kind is :file(_)
    some(:folders) => kind is :folder
    some(:links) => kind is :link(_)
  }
}
