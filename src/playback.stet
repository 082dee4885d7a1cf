// Plays the coming weeks forward on the tree in memory, and notes when each node is removed.
import ./agenda { Event }
import ./chains { Walk }
import ./evidence { Evidence }
import ./reach { Reach, Unseen }
import ./retention { Age, age_of }
import ./routes { route }
import ./rules { Cleanup, Output }
import ./run_paths { RunPath }
import ./site { Removal, Site }
import ./timetable { Arrival }
import ./tree { Contents, Id, Inode, Kind, Stamp, Tree, join, stamp_at }

pub type Playback {
  pub readonly site: Site,
  pub readonly evidence: Evidence = Evidence(),  // It's told what happens, and never asked.
  now: Moment,
}
  // Nothing outlasts the folder that it's in.
  claim every id: Id, node in @site.tree.nodes {
    if node.parent is some(folder) and @site.removals.get(folder) is some(above) {
      @site.removals.get(id) is some(own) and own.at <= above.at
    }
  }

  // A removal has the time at which it's played. Time only goes forward, and a removal is never
  // changed, so that's the first time that anything takes the node.
  claim every _, removal in @site.removals { removal.at <= @now }
  claim every method except [play_event] { @now == old @now }
  claim every method { @now >= old @now and changed_at(@now, old @site, @site) }

// All that's different about a site happened at this moment.
spec fn changed_at(now: Moment, earlier: Site, later: Site) -> Bool {
  later.keeps_layout_of(earlier)
    and (every id, removal in earlier.removals { later.removals.get(id) == removal })
    and (every id, removal in later.removals { earlier.removals.has(id) or removal.at == now })
    and every index, was in earlier.tree.nodes {
      later.tree.nodes[index].modified == was.modified
        or later.tree.nodes[index].modified == now.micros() * 1000
    }
}

// Each new removal is blamed on this line. Without bind mounts, it's of one of `tops`, or of
// something in a folder that has just gone.
spec fn took_only(tops: [Id], line: Int, earlier: Site, later: Site) -> Bool {
  every id, removal in later.removals {
    if not earlier.removals.has(id) {
      removal.line == line
        and (tops.has(id)
          or earlier.tree.has_bind_mounts()
          or (later.tree.nodes[id].parent is some(folder)
            and later.removals.has(folder)
            and not earlier.removals.has(folder)))
    }
  }
}

// Links that changed have led to these parts of the disk, which the survey didn't read.
pub data Unsurveyed { parts: List<Unseen> }

// Plays all that's due after `start` and before `end`.
pub fn play(
  take tree: Tree,
  cleanups: [Cleanup],
  arrivals: [Arrival],
  start: Moment,
  end: Moment,
) -> Playback {
  proved require every id: Id, _ in tree.nodes { tree.is_named(id) }

  // Every event is played, once and in its turn.
  spec planned = agenda.events(cleanups, arrivals, start, end)
  claim before Playback.play_event(_, event, _) {
    planned.get(Playback.play_event.calls.size) == event
  }

  claim if succeeds { Playback.play_event.calls.size == planned.size }

  claim if succeeds { result.site.unseen.is_empty() }

  // Nothing that was surveyed outlasts a cleanup that matches it then, and for which it's too old.
  claim if succeeds {
    result.site.tree.keeps_nodes_of(tree)
      and every Playback.play_event(then, event, _) returned _ {
        leaves_nothing_old(event, tree, then.site.reach, result.site)
      }
  }

  events = agenda.events(cleanups, arrivals, start, end)
  var playback = Playback { site: Site(tree, cleanups), now: events.first()?.at else start }
  playback.rematch()
  playback.evidence.note_start(playback.site)

  spec first = playback.site
  for event in events {
    // A time that has changed isn't in the future, which is what `stays_clean` rests on.
    invariant playback.site.keeps_layout_of(first)
      and renewed_by(playback.now, first, playback.site)
    invariant every Playback.play_event(then, past, _) returned _ {
      leaves_nothing_old(past, first.tree, then.site.reach, playback.site)
    }

    spec earlier = playback
    playback.play_event(event, arrivals) catch obstacle {
      playback.refuse_guesses()  // A wrong one may have made the obstacle.
      fail obstacle
    }

    proof stays_clean(first, earlier.site, playback.site, event.at)
  }

  playback.rematch()  // The runs since the last cleanup are evidence too.
  playback.refuse_guesses()
  playback
}

pub fn Playback.refuse_guesses(self) {
  if not @site.unseen.is_empty() { fail Unsurveyed { parts: @site.unseen.keys() } }
}

pub fn Playback.rematch(edit self) {
  claim @site.is_matched() and @site.has_same_disk_as(old @site)

  for folder in @site.rematch() { @evidence.note_rematched(@site, folder) }
}

// If this is a cleanup by age, each node of `tree` that it selects has gone by then, unless it's
// too young. It's enough to be too young by the time that it had at the survey, or has at the end.
spec fn leaves_nothing_old(event: Event, tree: Tree, reach: Reach, site: Site) -> Bool {
  :cleanup(cleanup) = event.action else return true
  some(:remove_at(age)) = reach.cleanups.get(cleanup)?.policy else return true
  every id: Id, was in tree.nodes {
    if reach.selects(cleanup, was)
        and site.tree.nodes.get(Int(id)) is some(node)
        and has_reached(age, was.modified, event.at)
        and has_reached(age, node.modified, event.at) {
      site.removals.get(id) is some(removal) and removal.at <= event.at
    }
  }
}

spec fn has_reached(age: Age, modified: Stamp, now: Moment) -> Bool {
  age_of(modified, now) >= age.micros() * 1000
}

// Each time is still the one that was surveyed, or else was set by `now`.
spec fn renewed_by(now: Moment, first: Site, site: Site) -> Bool {
  every index, was in first.tree.nodes {
    site.tree.nodes.get(index) is some(node)
      and (node.modified == was.modified or age_of(node.modified, now) >= 0)
  }
}

// A later change can't make a node look too old for a cleanup that it has survived.
proof fn stays_clean(first: Site, earlier: Site, later: Site, now: Moment) {
  require renewed_by(now, first, earlier), changed_at(now, earlier, later)
  claim every past: Event {
    every reach: Reach {
      if leaves_nothing_old(past, first.tree, reach, earlier) {
        leaves_nothing_old(past, first.tree, reach, later)
      }
    }
  }
}

fn Playback.play_event(edit self, event: Event, arrivals: [Arrival]) {
  proved require event.at >= @now
  claim @now == event.at
  claim leaves_nothing_old(event, old @site.tree, @site.reach, @site)
  claim match event.action {
    :arrival(index) => arrivals.get(index) is some(arrival) and Playback.land(_, arrival) called
    :cleanup(index) => Playback.clean(_, index) called
  }

  @now = event.at
  match event.action {
    :arrival(index) => @land(arrivals[index])
    :cleanup(index) => {
      @rematch()
      @clean(index)
    }
  }
}

// No study needs a file that doesn't exist yet, so these are never counted.
const unwritten = Contents { inode: Inode { device: 0, number: 0 }, bytes: 0 }

// A run on this line of the rules can't land, because of what's at `path`.
pub data Obstacle { line: Int, path: Text }

fn Playback.obstacle(self, id: Id, line: Int) -> Obstacle {
  Obstacle { line, path: @site.tree.nodes[id].path }
}

pub fn Playback.land(edit self, arrival: Arrival) {
  claim if succeeds { Playback.write(_, arrival) returned _ }

  @evidence.note_reused(@site, arrival)
  for link in arrival.dangling {
    if not @site.removals.has(link) { fail @obstacle(link, arrival.run.line) }
  }

  run = @write(arrival)
  if arrival.run.latest is some(link) { @point(link, run, arrival.run.line) }
}

// A folder that's there already is reused. A file is replaced, as by a rename.
fn Playback.write(edit self, arrival: Arrival) -> Id {
  // Afterwards, Linux would find something new at the run's path, of the right kind.
  claim if succeeds {
    route(@site.tree, @site.tree.root(), arrival.path.text).end == result
      and @site.has(result)
      and is_kind(@site.tree.nodes[result].kind, arrival.run.output)
      and age_of(@site.tree.nodes[result].modified, @now) == 0
  }

  // Any file that Linux would have found there before has gone, and the run is to blame.
  spec former = route(old @site.tree, (old @site.tree).root(), arrival.path.text).end
  claim if succeeds and arrival.run.output is :file and former is some(file) {
    @site.removals.has(file) and took_only([file], arrival.run.line, old @site, @site)
  }

  claim if arrival.run.output is :folder { identical(@site.removals, old @site.removals) }

  earlier_nodes = @site.tree.nodes.size
  var run = @make_path(arrival.path, arrival.run.output, arrival.run.line)
  proof if former is not none {
    routes.route_stays(old @site.tree, @site.tree, @site.tree.root(), arrival.path.text)
  }

  if arrival.run.output is :file and Int(run) < earlier_nodes {
    @remove(run, arrival.run.line)
    run = @make_path(arrival.path, :file, arrival.run.line)
  }

  spec made = @site.tree
  @renew(run)
  proof routes.route_stays(made, @site.tree, made.root(), arrival.path.text)
  run
}

// The old link is removed, as by `ln -sfn`. So a study that leads through it breaks, although it
// would still open: it would show another day's weather.
fn Playback.point(edit self, link: RunPath, run: Id, line: Int) {
  folder = @make_path(link.parent(), :folder, line)
  name = link.last_name()
  if @site.tree.is_unseen(folder, name) {
    @site.guess_missing(join(@site.tree.nodes[folder].path, name))
  }

  if @site.tree.child(folder, name) is some(replaced) {
    if @site.tree.nodes[replaced].kind is not :link(_) { fail @obstacle(replaced, line) }
    @remove(replaced, line)
  }

  if @site.removals.has(folder) or @site.tree.child(folder, name) is not none {
    panic("removing a link frees its name, and takes nothing else")
  }

  @create(folder, name, :link(@site.tree.nodes[run].path))
}

// Follows a path through the links as they are now, and makes whatever is missing.
fn Playback.make_path(edit self, path: RunPath, output: Output, line: Int) -> Id {
  claim if succeeds {
    route(@site.tree, @site.tree.root(), path.text).end == result
      and @site.has(result)
      and is_kind(@site.tree.nodes[result].kind, output)
  }

  claim identical(@site.removals, old @site.removals) and @site.tree.extends(old @site.tree)

  root = @site.tree.root()
  var walk = Walk(@site.tree, root, path.text)
  loop {
    invariant @site.has(walk.at) and @now == old @now and changed_at(@now, old @site, @site)
    invariant identical(@site.removals, old @site.removals) and @site.tree.extends(old @site.tree)
    invariant walk.is_along(@site.tree, root, path.text)

    match walk.advance(@site.tree) {
      :lacks(name) => {
        if @site.tree.is_unseen(walk.at, name) { @site.guess_missing(walk.rest(@site.tree)) }
        is_file = output is :file and walk.is_at_last_name()
        @create(walk.at, name, if is_file { :file(unwritten) } else { :folder })
      }
      :ended(:reached(id)) if is_kind(@site.tree.nodes[id].kind, output) => return id
      :ended(_) => fail @obstacle(walk.steps.last() else panic("the path has a name"), line)
    }
  }
}

fn is_kind(kind: Kind, output: Output) -> Bool {
  match output {
    :folder => kind is :folder
    :file => kind is :file(_)
  }
}

// Adds a name to every view of a folder.
fn Playback.create(edit self, folder: Id, name: Str, kind: Kind) {
  proved require @site.has(folder) and @site.tree.entry(folder, name) is none
  claim identical(@site.removals, old @site.removals) and @site.tree.extends(old @site.tree)

  views = @site.tree.other_views(folder)
  id = @create_in(folder, name, kind)
  for view in views {
    if @site.removals.has(view) or @site.tree.child(view, name) is not none { continue }
    twin = @create_in(view, name, kind)
    if kind is :folder { @site.add_view(id, twin) }
  }
}

fn Playback.create_in(edit self, folder: Id, name: Str, take kind: Kind) -> Id {
  proved require @site.has(folder) and @site.tree.entry(folder, name) is none
  claim @site.has(result) and @site.tree.extends(old @site.tree)
  claim identical(@site.removals, old @site.removals)

  id = @site.add(folder, name, kind, stamp_at(@now))
  @evidence.note_part(@site, id)
  @touch(folder)
  id
}

// As with `ls | tail | xargs rm -r`, all that goes is chosen before any of it is removed.
fn Playback.clean(edit self, cleanup: Size) {
  require cleanup < @site.reach.cleanups.size
  proved require @site.is_matched()
  spec rule = old @site.reach.cleanups[cleanup]
  spec due = old @site.due(cleanup, @now)

  // All that's due goes, and nothing else.
  claim every id in due { @site.removals.has(id) }
  claim took_only(due, rule.line, old @site, @site)
  claim leaves_nothing_old(
    Event { at: @now, action: :cleanup(cleanup) },
    old @site.tree,
    old @site.reach,
    @site,
  )

  line = @site.reach.cleanups[cleanup].line
  chosen = @site.due(cleanup, @now)
  for done, id in chosen {
    invariant @now == old @now and changed_at(@now, old @site, @site)
    invariant every gone in chosen[..done] { @site.removals.has(gone) }
    invariant took_only(chosen, line, old @site, @site)

    if not @site.removals.has(id) { @remove(id, line) }
  }
}

// Removes a node and all that's below it, from every view.
fn Playback.remove(edit self, top: Id, line: Int) {
  claim @site.removals.has(top) and took_only([top], line, old @site, @site)

  parent = @site.tree.nodes[top].parent else panic("the root is never a candidate")
  @remove_trees([top] + @site.tree.twins(top), line)
  @renew(parent)
}

fn Playback.remove_trees(edit self, tops: [Id], line: Int) {
  claim every top in tops { @site.removals.has(top) }
  claim took_only(tops, line, old @site, @site)

  var pending = copy tops
  while pending.pop() is some(id) {
    invariant changed_at(@now, old @site, @site) and @site.tree.nodes == old @site.tree.nodes
    invariant took_only(tops, line, old @site, @site)
    invariant every top in tops { @site.removals.has(top) or pending.has(top) }
    invariant every child: Id, node in @site.tree.nodes {
      if node.parent is some(folder) and @site.removals.has(folder) {
        @site.removals.has(child) or pending.has(child)
      }
    }

    invariant @site.tree.has_bind_mounts() or every next in pending {
      tops.has(next)
        or (@site.tree.nodes.get(Int(next))?.parent is some(folder)
          and @site.removals.has(folder)
          and not (old @site.removals).has(folder))
    }

    if @site.removals.has(id) { continue }
    @site.remove(id, Removal { at: @now, line })
    pending.extend(@site.tree.nodes[id].children)
    pending.append(@site.tree.other_views(id).flat_map(view => @site.tree.nodes[view].children))
  }
}

// Linux sets a folder's time whenever a name is added to it or removed from it, which makes the
// folder new again for every cleanup, in every view.
fn Playback.renew(edit self, id: Id) {
  claim identical(@site.removals, old @site.removals) and @site.tree.extends(old @site.tree)
  claim if @site.has(id) { age_of(@site.tree.nodes[id].modified, @now) == 0 }

  for view in @site.tree.other_views(id) { @touch(view) }
  @touch(id)
}

fn Playback.touch(edit self, id: Id) {
  claim identical(@site.removals, old @site.removals) and @site.tree.extends(old @site.tree)
  claim if @site.has(id) { age_of(@site.tree.nodes[id].modified, @now) == 0 }

  if @site.removals.has(id) or @site.tree.nodes[id].modified == stamp_at(@now) { return }
  @site.set_modified(id, stamp_at(@now))
}
