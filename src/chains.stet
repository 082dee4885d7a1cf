// Follows a path one name at a time, as Linux does, to learn every step that it takes.
import ./routes { Route, resume, route }
import ./survey { Survey }
import ./tree { Id, Tree, join }

const max_links = 40  // Linux gives up on a path after this many.

// Why a path leads nowhere.
pub type Fault = missing(path: Text) | not_folder(path: Text) | too_many_links

pub type End = reached(Id) | dangling(Fault) | unreadable

// `steps` has each folder, link and file that was passed, in order.
pub data Chain { steps: List<Id>, end: End }

// A relative path starts in the folder `from`.
pub fn follow(edit survey: Survey, from: Id, path: Str) -> Chain {
  claim is_route(route(survey.tree, from, path), result.steps, result.end)
  claim if result.end is :unreadable { not survey.gaps.is_empty() }
  claim survey.continues(old survey)

  var walk = Walk(survey.tree, from, path)
  loop {
    invariant survey.continues(old survey) and walk.is_along(survey.tree, from, path)

    end: End = match walk.advance(survey.tree) {
      :ended(end) => end
      :lacks(name) => match survey.look(walk.at, name) {
        :found(_) => continue
        :missing => :dangling(:missing(join(survey.tree.nodes[walk.at].path, name)))
        :unreadable => :unreadable
      }
    }

    return Chain { steps: walk.steps, end }
  }
}

spec fn is_route(wanted: Route, steps: [Id], end: End) -> Bool {
  wanted.steps == steps and wanted.end == if end is :reached(id) { some(id) } else { none }
}

// Returns the folder that a path leads to, or none if it leads elsewhere.
pub fn enter(edit survey: Survey, from: Id, path: Str) -> Id? {
  :reached(id) = follow(edit survey, from, path).end else return none
  if survey.tree.nodes[id].kind is :folder { id } else { none }
}

// A path that's being followed. It waits at a name that the tree lacks, so that the survey can look
// for that on the disk, or a run can make it.
pub type Walk {
  pub readonly at: Id,
  pub readonly steps: List<Id> = [],
  pending: List<Text>,
  links_left: Size = max_links,
}

pub type Stop = ended(End) | lacks(name: Text)

pub spec fn Walk.route_in(self, tree: Tree) -> Route {
  resume(tree, @at, @pending.reversed(), @links_left, @steps)
}

// Whatever is added to the tree, the steps so far are how the path's route begins.
pub spec fn Walk.is_along(self, tree: Tree, from: Id, path: [u8]) -> Bool {
  every later: Tree {
    if later.extends(tree) { route(later, from, path) == @route_in(later) }
  }
}

pub fn Walk.new(tree: Tree, from: Id, path: Str) -> Walk {
  claim result.is_along(tree, from, path)

  Walk {
    at: if path.starts_with("/") { tree.root() } else { from },
    pending: names_last_first(path),
  }
}

pub fn Walk.is_at_last_name(self) -> Bool { @pending.size == 1 }

// Returns the path that's left to follow, from the root.
pub fn Walk.rest(self, tree: Tree) -> Text {
  join(tree.nodes[@at].path, @pending.reversed().join("/"))
}

pub fn Walk.advance(edit self, tree: Tree) -> Stop {
  claim if result is :ended(end) {
    is_route((old self).route_in(tree), @steps, end) and end is not :unreadable
  }

  claim if result is :lacks(name) {
    tree.entry(@at, name) is none and every later: Tree {
      if later.extends(tree) {
        (old self).route_in(later) == @route_in(later)
          and if later.entry(@at, name) is none {
            @route_in(later) == Route { steps: @steps, end: none }
          }
      }
    }
  }

  // It never stands on what has been removed.
  claim if tree.has_no_orphans() and tree.is_named(old @at) { tree.is_named(@at) }
  claim if result is :ended(:reached(id)) { id == @at }

  while @pending.pop() is some(name) {
    invariant if tree.has_no_orphans() and tree.is_named(old @at) { tree.is_named(@at) }
    invariant every later: Tree {
      if later.extends(tree) { (old self).route_in(later) == @route_in(later) }
    }

    // Even a trailing slash or a dot needs a folder before it.
    if tree.nodes[@at].kind is not :folder {
      return :ended(:dangling(:not_folder(tree.nodes[@at].path)))
    }

    if name == "" or name == "." { continue }
    if name == ".." {
      @at = tree.nodes[@at].parent else @at
      continue
    }

    step = tree.child(@at, name) else {
      @pending.push(name)
      return :lacks(name)
    }

    @steps.push(step)
    if tree.nodes[step].kind is :link(target) {
      if @links_left == 0 { return :ended(:dangling(:too_many_links)) }
      @links_left -= 1
      if target.starts_with("/") { @at = tree.root() }
      @pending.append(names_last_first(target))
    } else {
      @at = step
    }
  }

  :ended(:reached(@at))
}

fn names_last_first(path: Str) -> List<Text> {
  claim result.reversed() == path.parts('/')

  path.split('/').map(name => "{name}").reversed()
}
