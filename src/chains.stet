// Follows a path one name at a time, as Linux does, to learn every step that it takes.
import ./routes { Route, resume, route }
import ./survey { Survey }
import ./tree { Id, Tree, join }

const max_links = 40  // Linux gives up on a path after this many.

// Why a path leads nowhere.
pub type Fault = missing(path: Text) | not_folder(path: Text) | too_many_links

pub type End = reached(Id) | dangling(Fault) | unreadable

// `steps` has each folder, link and file that was passed, in order.
pub data Chain { steps: List<Id>, end: End }

// A relative path starts in the folder `from`.
pub fn follow(edit survey: Survey, from: Id, path: Str) -> Chain {
  claim is_route(route(survey.tree, from, path), result.steps, result.end)
  claim if result.end is :unreadable { not survey.gaps.is_empty() }
  claim survey.continues(old survey)

  var steps = List<Id>()
  end = walk(edit survey, from, path, edit steps)
  Chain { steps, end }
}

spec fn is_route(wanted: Route, steps: [Id], end: End) -> Bool {
  wanted.steps == steps and wanted.end == if end is :reached(id) { some(id) } else { none }
}

// Returns the folder that a name leads to, or none if it leads to anything else.
pub fn enter(edit survey: Survey, from: Id, name: Str) -> Id? {
  :reached(id) = follow(edit survey, from, name).end else return none
  if survey.tree.nodes[id].kind is :folder { id } else { none }
}

fn walk(edit survey: Survey, from: Id, path: Str, edit steps: List<Id>) -> End {
  proved require steps.is_empty()
  claim is_route(route(survey.tree, from, path), steps, result)
  claim if result is :unreadable { not survey.gaps.is_empty() }
  claim survey.continues(old survey)

  var at = if path.starts_with("/") { survey.tree.root() } else { from }
  var pending = names_last_first(path), links = 0
  while pending.pop() is some(name) {
    invariant survey.continues(old survey) and 0 <= links <= 40

    // Whatever else the survey comes to see, the steps so far are how the route begins.
    invariant every later: Tree {
      if later.extends(survey.tree) {
        route(later, from, path) == resume(later, at, pending.reversed(), 40 - links, steps)
      }
    }

    // Even a trailing slash or a dot needs a folder before it.
    if survey.tree.nodes[at].kind is not :folder {
      return :dangling(:not_folder(survey.tree.nodes[at].path))
    }

    if name == "" or name == "." { continue }
    if name == ".." {
      at = survey.tree.nodes[at].parent else at
      continue
    }

    step = match survey.look(at, name) {
      :found(id) => id
      :missing => return :dangling(:missing(join(survey.tree.nodes[at].path, name)))
      :unreadable => return :unreadable
    }

    steps.push(step)
    if survey.tree.nodes[step].kind is :link(target) {
      links += 1
      if links > max_links { return :dangling(:too_many_links) }
      if target.starts_with("/") { at = survey.tree.root() }
      pending.append(names_last_first(target))
    } else {
      at = step
    }
  }

  :reached(at)
}

fn names_last_first(path: Str) -> List<Text> {
  claim result.reversed() == path.parts('/')

  path.split('/').map(name => "{name}").reversed()
}
