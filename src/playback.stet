// Plays the coming weeks forward on the tree in memory, and notes when each node is removed.
import ./reach { Reach }
import ./retention { Candidates, Rank }
import ./rules { Order }
import ./timetable { Arrival }
import ./tree { Contents, Id, Inode, Kind, Node, Tree, names_in, stamp_at }

// `line` is the line of the rules that's to blame.
pub data Removal { at: Moment, line: Int }

pub type Playback {
  pub readonly tree: Tree,
  pub readonly removals: Map<Id, Removal> = Map(),
  reach: Reach,
  candidates: List<Candidates>,             // for each cleanup
  pub readonly matched: Set<Size> = Set(),  // the cleanups that had a candidate at the start
  pub readonly fed: Set<Size> = Set(),      // those that have had one from a run
}

type Event = arrival(Size) | cleanup(Size)

// Plays all that's due after `start` and before `end`.
pub fn play(
  take tree: Tree,
  take reach: Reach,
  arrivals: [Arrival],
  start: Moment,
  end: Moment,
) -> Playback {
  var events = List<(Moment, Event)>()
  for index, arrival in arrivals { events.push((arrival.at, :arrival(index))) }
  for index, cleanup in reach.cleanups {
    for at in cleanup.schedule.between(start, end) { events.push((at, :cleanup(index))) }
  }

  // The sort is stable, so what's due at the same moment stays in the order above.
  events.sort_by(event => event.0)

  candidates = reach.cleanups.map(_ => Candidates())
  var playback = Playback { tree, reach, candidates }
  for index in 0..playback.tree.nodes.size { playback.enlist(Id.at(playback.tree.nodes, index)) }
  for index, line in playback.candidates {
    if not line.is_empty() { playback.matched.add(index) }
  }

  for (at, event) in events {
    match event {
      :arrival(index) => playback.land(arrivals[index])
      :cleanup(index) => playback.clean(index, at)
    }
  }

  playback
}

// No study needs a file that doesn't exist yet, so these are never counted.
const unwritten = Contents { inode: Inode { device: 0, number: 0 }, bytes: 0 }

fn Playback.land(edit self, arrival: Arrival) {
  @write_run(arrival)
  if arrival.latest is some(link) { @repoint(link, arrival) }
}

fn Playback.write_run(edit self, arrival: Arrival) {
  (folder, name) = @make_way(arrival.path, arrival)

  // A run that's being written during the survey is there already, and mustn't count twice.
  if @tree.child(folder, name) is some(begun) { return @touch(begun, arrival.at) }

  kind: Kind = match arrival.output {
    :folder => :folder
    :file => :file(unwritten)
  }

  _ = @create(folder, name, kind, arrival.at)
}

// The old link is removed, as by `ln -sfn`. So a study that leads through it breaks, although it
// would still open: it would show another day's weather.
fn Playback.repoint(edit self, link: Str, arrival: Arrival) {
  (folder, name) = @make_way(link, arrival)
  if @tree.child(folder, name) is some(replaced) {
    :link(_) = @tree.nodes[replaced].kind else fail Obstacle { line: arrival.line, path: link }
    @remove(replaced, Removal { at: arrival.at, line: arrival.line })
  }

  _ = @create(folder, name, :link(arrival.path), arrival.at)
}

// A run on this line of the rules can't land, because of what's at `path`.
pub data Obstacle { line: Int, path: Text }

// Makes the folders above a path, as `mkdir -p` does. Returns the last of them, and the last name.
fn Playback.make_way(edit self, path: Str, arrival: Arrival) -> (Id, Text) {
  var names = names_in(path), folder = @tree.root()
  last = names.pop() else panic("the rules refuse a path that names nothing")
  for name in names {
    folder = @tree.child(folder, name) else @create(folder, name, :folder, arrival.at)
    if @tree.nodes[folder].kind is not :folder {
      fail Obstacle { line: arrival.line, path: @tree.nodes[folder].path }
    }
  }

  (folder, last)
}

fn Playback.create(edit self, folder: Id, name: Str, take kind: Kind, at: Moment) -> Id {
  id = @tree.add(folder, name, kind, stamp_at(at))
  if @tree.nodes[id].kind is :folder { @reach.extend_into(id, @tree.nodes[id]) }
  @enlist(id)
  @fed.extend(@reach.cleanups_of(@tree.nodes[id]))
  @touch(folder, at)
  id
}

// As with `ls | tail | xargs rm -r`, all that goes is chosen before any of it is removed.
fn Playback.clean(edit self, cleanup: Size, at: Moment) {
  removal = Removal { at, line: @reach.cleanups[cleanup].line }
  chosen = @candidates[cleanup].due(@reach.cleanups[cleanup].policy, at)
  for id in chosen {
    if not @removals.has(id) { @remove(id, removal) }
  }
}

// Removes a node and all that's below it, from every view.
fn Playback.remove(edit self, top: Id, removal: Removal) {
  parent = @tree.nodes[top].parent else panic("the root is never a candidate")
  var pending =
    @tree.views_of(parent).filter_map(view => @tree.child(view, @tree.nodes[top].name()))
  while pending.pop() is some(id) {
    if @removals.has(id) { continue }
    @removals[id] = removal
    @withdraw(id)
    @tree.free_name(id)
    for view in @tree.views_of(id) { pending.extend(@tree.nodes[view].children) }
  }

  for view in @tree.views_of(parent) { @touch(view, removal.at) }
}

// Linux sets a folder's time whenever a name is added to it or removed from it, which makes the
// folder new again for every cleanup.
fn Playback.touch(edit self, id: Id, at: Moment) {
  if @removals.has(id) or @tree.nodes[id].modified == stamp_at(at) { return }
  @withdraw(id)
  @tree.set_modified(id, stamp_at(at))
  @enlist(id)
}

fn Playback.enlist(edit self, id: Id) {
  for cleanup in @reach.cleanups_of(@tree.nodes[id]) {
    @candidates[cleanup].add(rank(id, @tree.nodes[id], @reach.cleanups[cleanup].order))
  }
}

fn Playback.withdraw(edit self, id: Id) {
  for cleanup in @reach.cleanups_of(@tree.nodes[id]) {
    @candidates[cleanup].withdraw(rank(id, @tree.nodes[id], @reach.cleanups[cleanup].order))
  }
}

fn rank(id: Id, node: Node, order: Order) -> Rank {
  match order {
    :time => (node.modified, node.path, id)
    :name => (0, node.path, id)
  }
}
