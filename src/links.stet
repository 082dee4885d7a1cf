// Remembers which folders some links lead to, and what would have to change to lead them elsewhere.
import ./chains { Walk }
import ./tree { Id, Tree, join }

pub type Links {
  targets: Map<Id, Id> = Map(),
  sources: Map<Id, Set<Id>> = Map(),    // for each target
  passing: Map<Text, Set<Id>> = Map(),  // for each path that's a link's step, or that it lacks
}

pub type Destination = folder(Id) | no_folder | unseen(path: Text)

pub fn Links.new() -> Links { Links {} }

pub fn Links.follow(edit self, tree: Tree, link: Id) -> Destination {
  folder = tree.nodes[link].parent else panic("the root isn't a link")
  var walk = Walk(tree, folder, tree.nodes[link].name())
  stop = walk.advance(tree)
  for step in walk.steps { @watch(tree.nodes[step].path, link) }
  match stop {
    :ended(:reached(target)) if tree.nodes[target].kind is :folder => {
      @targets[link] = target
      @sources.get_or_insert(target, Set()).add(link)
      :folder(target)
    }
    :ended(_) => :no_folder
    :lacks(name) => {
      @watch(join(tree.nodes[walk.at].path, name), link)
      if tree.is_unseen(walk.at, name) { :unseen(walk.rest(tree)) } else { :no_folder }
    }
  }
}

fn Links.watch(edit self, path: Str, link: Id) { @passing.get_or_insert(path, Set()).add(link) }

// Returns the folder that the link led to.
pub fn Links.forget(edit self, link: Id) -> Id? {
  target = try @targets.swap_remove(link)
  _ = @sources[target].swap_remove(link)
  target
}

pub fn Links.leading_to(self, folder: Id) -> List<Id> { @sources.get(folder)?.keys() else [] }

// Returns the links that have to be followed again, now that this path has come or gone.
pub fn Links.take_affected(edit self, path: Str) -> Set<Id> {
  @passing.swap_remove(path) else Set()
}
