// Works out which folders each cleanup looks in, and so which names it can remove.
import ./chains
import ./rules { Cleanup, Only }
import ./survey { Survey }
import ./tree { Id, Kind, Tree }

// How far one cleanup's pattern has got.
data Progress { cleanup: Size, position: Size }

// Folders are known by path, so that one that's removed and made again is still looked in.
pub type Reach { pub readonly cleanups: List<Cleanup>, folders: Map<Text, List<Progress>> = Map() }

// Adds all that the cleanups can match to the survey.
pub fn explore(edit survey: Survey, take cleanups: List<Cleanup>) -> Reach {
  claim survey.continues(old survey)

  var reach = Reach { cleanups }
  for cleanup in 0..reach.cleanups.size { reach.explore_one(edit survey, cleanup) }
  reach
}

fn Reach.explore_one(edit self, edit survey: Survey, cleanup: Size) {
  claim survey.continues(old survey)

  pattern = @cleanups[cleanup].pattern
  var pending: List<(Id, Size)> = [(survey.tree.root(), 0)]
  while pending.pop() is some((folder, position)) {
    invariant survey.continues(old survey)

    if not @mark(survey.tree.nodes[folder].path, Progress { cleanup, position }) { continue }

    entries: List<Id> = match pattern.parts[position] {
      :exact(name) => if survey.look(folder, name) is :found(id) { [id] } else { [] }
      :wild(_) | :any_depth => survey.list(folder)
    }

    for id in entries {
      invariant survey.continues(old survey)

      name = "{survey.tree.nodes[id].name()}"
      for next in pattern.advance(position, name, survey.tree.nodes[id].kind is :folder) {
        invariant survey.continues(old survey)

        if next < pattern.parts.size and chains.enter(edit survey, folder, name) is some(inner) {
          pending.push((inner, next))
        }
      }
    }
  }
}

// Lets the cleanups look in a folder that a run has just made.
pub fn Reach.extend_into(edit self, tree: Tree, folder: Id) {
  for progress in @progress_at(tree, folder) {
    if not @is_match(progress) { _ = @mark(tree.nodes[folder].path, progress) }
  }
}

// Returns false if that was known.
fn Reach.mark(edit self, folder: Str, progress: Progress) -> Bool {
  edit known = @folders.get_or_insert(folder, [])
  if known.has(progress) { return false }
  known.push(progress)
  true
}

// Returns the cleanups for which this node is a candidate.
pub fn Reach.cleanups_of(self, tree: Tree, id: Id) -> List<Size> {
  var found = List<Size>()
  for progress in @progress_at(tree, id) {
    only = @cleanups[progress.cleanup].only
    if @is_match(progress) and admits(only, tree.nodes[id].kind) {
      found.push_unique(progress.cleanup)
    }
  }

  found
}

fn Reach.progress_at(self, tree: Tree, id: Id) -> List<Progress> {
  node = tree.nodes[id]
  parent = node.parent else return []
  above = @folders.get(tree.nodes[parent].path) else return []
  above.flat_map(before => {
    pattern = @cleanups[before.cleanup].pattern
    positions = pattern.advance(before.position, node.name(), node.kind is :folder)
    positions.map(position => Progress { ..before, position })
  })
}

fn Reach.is_match(self, progress: Progress) -> Bool {
  progress.position == @cleanups[progress.cleanup].pattern.parts.size
}

fn admits(only: Only?, kind: Kind) -> Bool {
  match only {
    none => true
    some(:files) => kind is :file(_)
    some(:folders) => kind is :folder
    some(:links) => kind is :link(_)
  }
}
