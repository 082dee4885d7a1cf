// How Linux resolves a path, from path_resolution(7). It's for claims alone, and never runs.
import ./tree { Id, Tree }

// Each folder, link and file that's passed, in order, and where the path ends if it leads anywhere.
pub spec data Route { steps: List<Id>, end: Id? }

pub spec fn route(tree: Tree, from: Id, path: [u8]) -> Route {
  resume(tree, start_of(tree, from, path), path.parts('/'), 40, [])
}

spec fn start_of(tree: Tree, from: Id, path: [u8]) -> Id {
  if path.first() == '/' { tree.root() } else { from }
}

// The whole route, if `steps` have led to `at` and these names are left.
pub spec fn resume(tree: Tree, at: Id, names: [[u8]], links_left: Int, steps: [Id]) -> Route {
  decreases (max(links_left, 0), names.size)
  claim if Int(at) < tree.nodes.size and result.end is some(end) { Int(end) < tree.nodes.size }

  name = names.first() else return Route { steps, end: at }
  rest = names[1..]
  here = tree.nodes.get(Int(at)) else return Route { steps, end: none }
  if here.kind is not :folder { return Route { steps, end: none } }
  if name == "" or name == "." { return resume(tree, at, rest, links_left, steps) }
  if name == ".." {
    return resume(tree, here.parent else at, rest, links_left, steps)
  }

  step = tree.entry(at, name) else return Route { steps, end: none }
  some(:link(target)) =
    tree.nodes.get(Int(step))?.kind else return resume(tree, step, rest, links_left, steps + [step])
  if links_left <= 0 { return Route { steps: steps + [step], end: none } }
  resume(tree, start_of(tree, at, target), target.parts('/') + rest, links_left - 1, steps + [step])
}

// A path that leads somewhere takes the same route when more of the disk has been seen.
pub proof fn route_stays(tree: Tree, later: Tree, from: Id, path: [u8]) {
  require later.extends(tree), route(tree, from, path).end is not none
  claim route(later, from, path) == route(tree, from, path)

  rest_stays(tree, later, start_of(tree, from, path), path.parts('/'), 40, [])
}

proof fn rest_stays(tree: Tree, later: Tree, at: Id, names: [[u8]], links_left: Int, steps: [Id]) {
  require later.extends(tree), resume(tree, at, names, links_left, steps).end is not none
  claim resume(later, at, names, links_left, steps) == resume(tree, at, names, links_left, steps)
}

// What isn't a link is one step from its folder.
pub proof fn one_step(tree: Tree, folder: Id, id: Id) {
  require tree.is_named(id)
    and tree.nodes[id].parent == folder
    and tree.nodes[id].kind is not :link(_)
  require tree.nodes[folder].kind is :folder
  claim route(tree, folder, tree.nodes[id].last_name()) == Route { steps: [id], end: id }
}

// Nothing can follow a file.
pub proof fn file_is_end(tree: Tree, from: Id, path: [u8]) {
  claim ends_at_any_file(tree, route(tree, from, path), [])

  rest_ends_at_file(tree, start_of(tree, from, path), path.parts('/'), 40, [])
}

proof fn rest_ends_at_file(tree: Tree, at: Id, names: [[u8]], links_left: Int, steps: [Id]) {
  claim ends_at_any_file(tree, resume(tree, at, names, links_left, steps), steps)
}

spec fn ends_at_any_file(tree: Tree, way: Route, passed: [Id]) -> Bool {
  end = way.end else return true
  every step in way.steps {
    if tree.nodes.get(Int(step))?.kind is some(:file(_) | :special) {
      step == end or passed.has(step)
    }
  }
}
