// Plays the coming weeks forward on the tree in memory, and notes when each node is removed.
import ./reach { Reach }
import ./retention { Candidates, Rank }
import ./rules { Order }
import ./tree { Id, Node, Tree, stamp_at }

// `line` is the line of the rules that's to blame.
pub data Removal { at: Moment, line: Int }

pub type Playback {
  pub readonly tree: Tree,
  pub readonly removals: Map<Id, Removal> = Map(),
  reach: Reach,
  candidates: List<Candidates>,  // for each cleanup
}

// Plays all that's due after `start` and before `end`.
pub fn play(take tree: Tree, take reach: Reach, start: Moment, end: Moment) -> Playback {
  var events = List<(Moment, Size)>()
  for index, cleanup in reach.cleanups {
    for at in cleanup.schedule.between(start, end) { events.push((at, index)) }
  }

  // The sort is stable, so what's due at the same moment stays in the order above.
  events.sort_by(event => event.0)

  candidates = reach.cleanups.map(_ => Candidates())
  var playback = Playback { tree, reach, candidates }
  for index in 0..playback.tree.nodes.size { playback.enlist(Id.at(playback.tree.nodes, index)) }
  for (at, cleanup) in events { playback.clean(cleanup, at) }
  playback
}

// As with `ls | tail | xargs rm -r`, all that goes is chosen before any of it is removed.
fn Playback.clean(edit self, cleanup: Size, at: Moment) {
  removal = Removal { at, line: @reach.cleanups[cleanup].line }
  chosen = @candidates[cleanup].sweep(@reach.cleanups[cleanup].policy, at)
  for entry in chosen {
    if not @removals.has(entry.value) { @remove(entry.value, removal) }
  }
}

// Removes a node and all that's below it.
fn Playback.remove(edit self, top: Id, removal: Removal) {
  var pending: List<Id> = [top]
  while pending.pop() is some(id) {
    if @removals.has(id) { continue }
    @removals[id] = removal
    @withdraw(id)
    @tree.free_name(id)
    pending.extend(@tree.nodes[id].children)
  }

  @touch(@tree.nodes[top].parent else panic("the root is never removed"), removal.at)
}

// Linux sets a folder's time whenever a name is added to it or removed from it, which makes the
// folder new again for every cleanup.
fn Playback.touch(edit self, id: Id, at: Moment) {
  if @tree.nodes[id].modified == stamp_at(at) { return }
  @withdraw(id)
  @tree.set_modified(id, stamp_at(at))
  @enlist(id)
}

fn Playback.enlist(edit self, id: Id) {
  for cleanup in @reach.cleanups_of(@tree, id) {
    @candidates[cleanup].add(rank(@tree.nodes[id], @reach.cleanups[cleanup].order), id)
  }
}

fn Playback.withdraw(edit self, id: Id) {
  for cleanup in @reach.cleanups_of(@tree, id) {
    @candidates[cleanup].withdraw(rank(@tree.nodes[id], @reach.cleanups[cleanup].order))
  }
}

fn rank(node: Node, order: Order) -> Rank {
  match order {
    :time => (node.modified, node.path)
    :name => (0, node.path)
  }
}
