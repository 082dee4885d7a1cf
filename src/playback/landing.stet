// Lands a run: makes its path, replaces any file there, and moves its `latest` link.
part of playback

// No study needs a file that doesn't exist yet, so these are never counted.
const unwritten = Contents { inode: Inode { device: 0, number: 0 }, bytes: 0 }

// A run on this line of the rules can't land, because of what's at `path`.
pub data Obstacle { line: Int, path: Text }

fn Playback.obstacle(self, id: Id, line: Int) -> Obstacle {
  Obstacle { line, path: @site.tree.nodes[id].path }
}

pub fn Playback.land(edit self, arrival: Arrival) {
  claim if succeeds { Playback.write(_, arrival) returned _ }

  @evidence.note_reused(@site, arrival)
  for link in arrival.dangling {
    if not @site.removals.has(link) { fail @obstacle(link, arrival.run.line) }
  }

  run = @write(arrival)
  if arrival.run.latest is some(link) { @point(link, run, arrival.run.line) }
}

// A folder that's there already is reused. A file is replaced, as by a rename.
fn Playback.write(edit self, arrival: Arrival) -> Id {
  // Afterwards, Linux would find something new at the run's path, of the right kind.
  claim if succeeds {
    route(@site.tree, @site.tree.root(), arrival.path.text).end == result
      and @site.has(result)
      and is_kind(@site.tree.nodes[result].kind, arrival.run.output)
      and age_of(@site.tree.nodes[result].modified, @now) == 0
  }

  // Any file that Linux would have found there before has gone, and the run is to blame.
  spec former = route(old @site.tree, (old @site.tree).root(), arrival.path.text).end
  claim if succeeds and arrival.run.output is :file and former is some(file) {
    @site.removals.has(file) and took_only([file], arrival.run.line, old @site, @site)
  }

  claim if arrival.run.output is :folder { identical(@site.removals, old @site.removals) }

  earlier_nodes = @site.tree.nodes.size
  var run = @make_path(arrival.path, arrival.run.output, arrival.run.line)
  proof if former is not none {
    routes.route_stays(old @site.tree, @site.tree, @site.tree.root(), arrival.path.text)
  }

  if arrival.run.output is :file and Int(run) < earlier_nodes {
    @remove(run, arrival.run.line)
    run = @make_path(arrival.path, :file, arrival.run.line)
  }

  spec made = @site.tree
  @renew(run)
  proof routes.route_stays(made, @site.tree, made.root(), arrival.path.text)
  run
}

// The old link is removed, as by `ln -sfn`. So a study that leads through it breaks, although it
// would still open: it would show another day's weather.
fn Playback.point(edit self, link: RunPath, run: Id, line: Int) {
  folder = @make_path(link.parent(), :folder, line)
  name = link.last_name()
  if @site.tree.is_unseen(folder, name) {
    @site.guess_missing(join(@site.tree.nodes[folder].path, name))
  }

  if @site.tree.child(folder, name) is some(replaced) {
    if @site.tree.nodes[replaced].kind is not :link(_) { fail @obstacle(replaced, line) }
    @remove(replaced, line)
  }

  if @site.removals.has(folder) or @site.tree.child(folder, name) is not none {
    panic("removing a link frees its name, and takes nothing else")
  }

  @create(folder, name, :link(@site.tree.nodes[run].path))
}

// Follows a path through the links as they are now, and makes whatever is missing.
fn Playback.make_path(edit self, path: RunPath, output: Output, line: Int) -> Id {
  claim if succeeds {
    route(@site.tree, @site.tree.root(), path.text).end == result
      and @site.has(result)
      and is_kind(@site.tree.nodes[result].kind, output)
  }

  claim identical(@site.removals, old @site.removals) and @site.tree.extends(old @site.tree)

  root = @site.tree.root()
  var walk = Walk(@site.tree, root, path.text)
  loop {
    invariant @site.has(walk.at) and @now == old @now and changed_at(@now, old @site, @site)
    invariant identical(@site.removals, old @site.removals) and @site.tree.extends(old @site.tree)
    invariant walk.is_along(@site.tree, root, path.text)

    match walk.advance(@site.tree) {
      :lacks(name) => {
        if @site.tree.is_unseen(walk.at, name) { @site.guess_missing(walk.rest(@site.tree)) }
        is_file = output is :file and walk.is_at_last_name()
        @create(walk.at, name, if is_file { :file(unwritten) } else { :folder })
      }
      :ended(:reached(id)) if is_kind(@site.tree.nodes[id].kind, output) => return id
      :ended(_) => fail @obstacle(walk.steps.last() else panic("the path has a name"), line)
    }
  }
}

fn is_kind(kind: Kind, output: Output) -> Bool {
  match output {
    :folder => kind is :folder
    :file => kind is :file(_)
  }
}

// Adds a name to every view of a folder.
fn Playback.create(edit self, folder: Id, name: Str, kind: Kind) {
  proved require @site.has(folder) and @site.tree.entry(folder, name) is none
  claim identical(@site.removals, old @site.removals) and @site.tree.extends(old @site.tree)

  views = @site.tree.other_views(folder)
  id = @create_in(folder, name, kind)
  for view in views {
    if @site.removals.has(view) or @site.tree.child(view, name) is not none { continue }
    twin = @create_in(view, name, kind)
    if kind is :folder { @site.add_view(id, twin) }
  }
}

fn Playback.create_in(edit self, folder: Id, name: Str, take kind: Kind) -> Id {
  proved require @site.has(folder) and @site.tree.entry(folder, name) is none
  claim @site.has(result) and @site.tree.extends(old @site.tree)
  claim identical(@site.removals, old @site.removals)

  id = @site.add(folder, name, kind, stamp_at(@now))
  @evidence.note_output(@site, id)
  @touch(folder)
  id
}
