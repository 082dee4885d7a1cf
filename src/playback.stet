// Plays the coming weeks forward on the tree in memory, and notes when each node is removed.
import ./reach { Reach }
import ./site { Removal, Site }
import ./timetable { Arrival }
import ./tree { Contents, Id, Inode, Kind, Tree, names_in, stamp_at }

pub type Playback {
  pub readonly site: Site,
  pub readonly matched: Set<Size> = Set(),  // the cleanups that had a candidate at the start
  pub readonly fed: Set<Size> = Set(),      // those that have had one from a run
}

type Event = arrival(Size) | cleanup(Size)

// Plays all that's due after `start` and before `end`.
pub fn play(
  take tree: Tree,
  take reach: Reach,
  arrivals: [Arrival],
  start: Moment,
  end: Moment,
) -> Playback {
  proved require every id: Id, _ in tree.nodes { tree.is_named(id) }

  var events = List<(Moment, Event)>()
  for index, arrival in arrivals { events.push((arrival.at, :arrival(index))) }
  for index, cleanup in reach.cleanups {
    for at in cleanup.schedule.between(start, end) { events.push((at, :cleanup(index))) }
  }

  // The sort is stable, so what's due at the same moment stays in the order above.
  events.sort_by(event => event.0)

  var playback = Playback { site: Site(tree, reach) }
  for index, line in playback.site.candidates {
    if not line.is_empty() { playback.matched.add(index) }
  }

  for (at, event) in events {
    match event {
      :arrival(index) => playback.land(arrivals[index])
      :cleanup(index) => playback.clean(index, at)
    }
  }

  playback
}

// No study needs a file that doesn't exist yet, so these are never counted.
const unwritten = Contents { inode: Inode { device: 0, number: 0 }, bytes: 0 }

fn Playback.land(edit self, arrival: Arrival) {
  kind: Kind = match arrival.output {
    :folder => :folder
    :file => :file(unwritten)
  }

  @write(arrival.path, kind, arrival)
  if arrival.latest is some(link) {
    @unlink(link, arrival)
    @write(link, :link(arrival.path), arrival)
  }
}

fn Playback.write(edit self, path: Str, take kind: Kind, arrival: Arrival) {
  (folder, name) = @make_way(path, arrival)

  // A run that's being written during the survey is there already, and mustn't count twice.
  if @site.tree.child(folder, name) is some(begun) { return @touch(begun, arrival.at) }

  _ = @create(folder, name, kind, arrival.at)
}

// The old link is removed, as by `ln -sfn`. So a study that leads through it breaks, although it
// would still open: it would show another day's weather.
fn Playback.unlink(edit self, link: Str, arrival: Arrival) {
  (folder, name) = @make_way(link, arrival)
  if @site.tree.child(folder, name) is some(replaced) {
    :link(_) = @site.tree.nodes[replaced].kind else fail Obstacle { line: arrival.line, path: link }
    @remove(replaced, Removal { at: arrival.at, line: arrival.line })
  }
}

// A run on this line of the rules can't land, because of what's at `path`.
pub data Obstacle { line: Int, path: Text }

// Makes the folders above a path, as `mkdir -p` does. Returns the last of them, and the last name.
fn Playback.make_way(edit self, path: Str, arrival: Arrival) -> (Id, Text) {
  var names = names_in(path), folder = @site.tree.root()
  last = names.pop() else panic("the rules refuse a path that names nothing")
  for name in names {
    folder = @site.tree.child(folder, name) else @create(folder, name, :folder, arrival.at)
    if @site.tree.nodes[folder].kind is not :folder {
      fail Obstacle { line: arrival.line, path: @site.tree.nodes[folder].path }
    }
  }

  (folder, last)
}

fn Playback.create(edit self, folder: Id, name: Str, take kind: Kind, at: Moment) -> Id {
  proved require @site.tree.entry(folder, name) is none

  id = @site.add(folder, name, kind, stamp_at(at))
  @fed.extend(@site.reach.cleanups_of(@site.tree.nodes[id]))
  @touch(folder, at)
  id
}

// As with `ls | tail | xargs rm -r`, all that goes is chosen before any of it is removed.
fn Playback.clean(edit self, cleanup: Size, at: Moment) {
  removal = Removal { at, line: @site.reach.cleanups[cleanup].line }
  chosen = @site.candidates[cleanup].due(@site.reach.cleanups[cleanup].policy, at)
  for id in chosen {
    if not @site.removals.has(id) { @remove(id, removal) }
  }
}

// Removes a node and all that's below it, from every view.
fn Playback.remove(edit self, top: Id, removal: Removal) {
  parent = @site.tree.nodes[top].parent else panic("the root is never a candidate")
  var pending = @site.tree.views_of(parent)
    .filter_map(view => @site.tree.child(view, @site.tree.nodes[top].name()))
  while pending.pop() is some(id) {
    if @site.removals.has(id) { continue }
    @site.remove(id, removal)
    for view in @site.tree.views_of(id) { pending.extend(@site.tree.nodes[view].children) }
  }

  for view in @site.tree.views_of(parent) { @touch(view, removal.at) }
}

// Linux sets a folder's time whenever a name is added to it or removed from it, which makes the
// folder new again for every cleanup.
fn Playback.touch(edit self, id: Id, at: Moment) {
  if @site.removals.has(id) or @site.tree.nodes[id].modified == stamp_at(at) { return }
  @site.set_modified(id, stamp_at(at))
}
