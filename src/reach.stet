// Works out which folders each cleanup looks in, and so which names it can remove.
import ./chains
import ./rules { Cleanup, Only }
import ./survey { Survey }
import ./tree { Id, Kind, Node, Tree, join, name_at }
import ./patterns { Pattern }

// How far one cleanup's pattern has got, by what path, and how many of its names are links.
pub type Progress { cleanup: Size, position: Size, path: Text, links: Size }

// A cleanup that selects a node, and the path by which its pattern matches that.
pub data Match { cleanup: Size, path: Text }

pub type Reach { pub readonly cleanups: List<Cleanup>, folders: Map<Id, List<Progress>> = Map() }

// A part of the disk that the survey hasn't read: a path, or all that the rest of a cleanup's
// pattern can match in a folder.
pub type Unseen = path(Text) | search(folder: Text, cleanup: Size, position: Size)

// No cleanup looks in any folder yet.
pub fn Reach.new(take cleanups: List<Cleanup>) -> Reach { Reach { cleanups } }

// Whether a cleanup's pattern and options take in this node, whatever its time.
pub spec fn Reach.selects(self, cleanup: Int, node: Node) -> Bool {
  parent = node.parent else return false
  above = @folders.get(parent) else return false
  matching(@cleanups, above, node.path, node.kind) returns _
    and any each in matching(@cleanups, above, node.path, node.kind) { each.cleanup == cleanup }
}

// The path by which a cleanup knows a node that it selects.
pub spec fn Reach.spelling(self, cleanup: Int, node: Node) -> Text {
  parent = node.parent else return ""
  above = @folders.get(parent) else return ""
  if not (matching(@cleanups, above, node.path, node.kind) returns _) { return "" }
  found = matching(@cleanups, above, node.path, node.kind)
  found.first_where(each => each.cleanup == cleanup)?.path else ""
}

// Adds all that the cleanups can match to the survey, with the links as they are on the disk.
pub fn explore(edit survey: Survey, cleanups: [Cleanup]) {
  claim survey.continues(old survey)

  for cleanup in cleanups {
    search(edit survey, survey.tree.root(), cleanup.pattern, cleanup.pattern.starts)
  }
}

pub fn explore_unseen(edit survey: Survey, cleanups: [Cleanup], parts: [Unseen]) {
  claim survey.continues(old survey)

  for unseen in parts {
    invariant survey.continues(old survey)

    match unseen {
      :path(path) => _ = chains.follow(edit survey, survey.tree.root(), path)
      :search(path, cleanup, position) => {
        folder = chains.enter(edit survey, survey.tree.root(), path) else continue
        search(edit survey, folder, cleanups[cleanup].pattern, [position])
      }
    }
  }
}

fn search(edit survey: Survey, top: Id, pattern: Pattern, starts: [Size]) {
  claim survey.continues(old survey)

  var pending = Deque<(Id, Size)>(), searched = Set<(Id, Size)>()
  for position in starts { pending.push_back((top, position)) }

  while pending.pop_front() is some((folder, position)) {
    invariant survey.continues(old survey)

    if not searched.add((folder, position)) { continue }
    entries: List<Id> = match pattern.parts[position] {
      :exact(name) => if survey.look(folder, name) is :found(id) { [id] } else { [] }
      :wild(_) | :any_depth => survey.list(folder)
      :end => panic("a match isn't entered")
    }

    for id in entries {
      invariant survey.continues(old survey)

      name = "{survey.tree.nodes[id].name()}"
      for next in pattern.advance(position, name, survey.tree.nodes[id].kind is :folder) {
        invariant survey.continues(old survey)

        if pattern.parts[next] is :end { continue }
        inner = chains.enter(edit survey, folder, name) else continue
        if inner == id {
          pending.push_front((inner, next))
        } else {
          pending.push_back((inner, next))
        }
      }
    }
  }
}

// Works out how far the patterns get in a folder, by its own name or by these links to it. Of two
// ways to the same point, the one with fewer links counts, and then the one that sorts first.
pub fn Reach.find_progress(self, tree: Tree, folder: Id, links: [Id]) -> List<Progress> {
  var found = ([folder] + links).flat_map(id => @progress_past(tree.nodes[id]))
  if folder == tree.root() {
    for cleanup, rule in @cleanups {
      for position in rule.pattern.starts {
        found.push(Progress { cleanup, position, path: "/", links: 0 })
      }
    }
  }

  found.sort_by(each => (each.cleanup, each.position, each.links, each.path[..]))
  found.dedup_by(each => (each.cleanup, each.position))
  found.sort_by(each => each.links)  // `matching` takes the first that will do.
  found
}

// Returns how far the patterns that go on through this folder or link have then got.
pub fn Reach.progress_past(self, node: Node) -> List<Progress> {
  parent = node.parent else return []
  above = @folders.get(parent) else return []
  advance(@cleanups, above, node.path, node.kind).filter(each => not is_match(@cleanups, each))
}

pub fn Reach.has_progress(self, folder: Id, progress: [Progress]) -> Bool {
  if @folders.get(folder) is some(known) { known == progress } else { progress.is_empty() }
}

pub fn Reach.set_progress(edit self, folder: Id, take progress: List<Progress>) {
  // That changes nothing outside the folder.
  claim identical(@cleanups, old @cleanups)
  claim every cleanup in 0..@cleanups.size {
    every other: Node {
      other.parent == folder
        or (@selects(cleanup, other) == (old self).selects(cleanup, other)
          and @spelling(cleanup, other) == (old self).spelling(cleanup, other))
    }
  }

  @folders[folder] = progress
}

// Returns what the patterns look for in a folder, and the survey didn't.
pub fn Reach.unseen_in(self, tree: Tree, folder: Id) -> List<Unseen> {
  var found = List<Unseen>()
  for Progress { cleanup, position, .. } in @folders[folder] {
    is_unseen = match @cleanups[cleanup].pattern.parts[position] {
      :exact(name) => tree.is_unseen(folder, name)
      :wild(_) | :any_depth => not tree.is_listed(folder)
      :end => panic("a match isn't entered")
    }

    if is_unseen {
      found.push(:search(tree.nodes[folder].path, cleanup, position))
    }
  }

  found
}

// Returns a match for each cleanup that has this node as a candidate.
pub fn Reach.matches_of(self, node: Node) -> List<Match> {
  claim every cleanup: Size {
    result.any(each => each.cleanup == cleanup) == @selects(cleanup, node)
  }

  claim every each in result {
    each.cleanup < @cleanups.size and each.path == @spelling(each.cleanup, node)
  }

  parent = node.parent else return []
  above = @folders.get(parent) else return []
  matching(@cleanups, above, node.path, node.kind)
}

// `above` is how far the patterns had got in the folder that holds `path`.
fn matching(cleanups: [Cleanup], above: [Progress], path: Str, kind: Kind) -> List<Match> {
  claim every each in result {
    each.cleanup < cleanups.size and every other in result {
      if other.cleanup == each.cleanup { other.path == each.path }
    }
  }

  var found = List<Match>()
  for progress in advance(cleanups, above, path, kind) {
    if is_match(cleanups, progress)
        and admits(cleanups[progress.cleanup].only, kind)
        and not found.any(each => each.cleanup == progress.cleanup) {
      found.push(Match { cleanup: progress.cleanup, path: progress.path })
    }
  }

  found
}

fn advance(cleanups: [Cleanup], above: [Progress], path: Str, kind: Kind) -> List<Progress> {
  above.flat_map(before => {
    pattern = cleanups[before.cleanup].pattern
    positions = pattern.advance(before.position, name_at(path), kind is :folder)
    positions.map(position => Progress {
      ..before,
      position,
      path: join(before.path, name_at(path)),
      links: if kind is :link(_) { before.links + 1 } else { before.links },
    })
  })
}

fn is_match(cleanups: [Cleanup], progress: Progress) -> Bool {
  cleanups[progress.cleanup].pattern.parts[progress.position] is :end
}

fn admits(only: Only?, kind: Kind) -> Bool {
  match only {
    none => true
    some(:files) => kind is :file(_)
    some(:folders) => kind is :folder
    some(:links) => kind is :link(_)
  }
}
