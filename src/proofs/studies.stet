// Why a trace ends up complete: it only grows, and each folder is either searched or waiting.
part of studies

spec fn Study.includes(self, earlier: Study) -> Bool {
  earlier.needs.is_prefix_of(@needs) and @folders.has_all(earlier.folders)
}

spec fn Trace.is_waiting(self, folder: Id) -> Bool {
  any left in @folders_left.items() { left.step == folder }
}

spec fn Trace.builds_on(self, earlier: Trace) -> Bool {
  @study.name == earlier.study.name
    and identical(@ignored, earlier.ignored)
    and @study.includes(earlier.study)
    and @study.dangling.size >= earlier.study.dangling.size
    and earlier.folders_left.items().is_prefix_of(@folders_left.items())
    and every folder in @study.folders { earlier.study.folders.has(folder) or @is_waiting(folder) }
}

spec fn Trace.is_on_track(self, tree: Tree, path: Str) -> Bool {
  @study.covers(tree, @ignored, tree.root(), path) and every folder in @study.folders {
    @is_waiting(folder) or @study.covers_all_in(tree, @ignored, folder)
  }
}

// What's covered stays so as the study and the tree grow.
proof fn cover_stays(study: Study, grown: Study, tree: Tree, later: Tree, ignored: Names) {
  require grown.includes(study), later.extends(tree)
  claim every from: Id {
    every path: List<u8> {
      if study.covers(tree, ignored, from, path) { grown.covers(later, ignored, from, path) }
    }
  } by {
    path_stays(study, grown, tree, later, ignored, from, path)
  }

  claim every folder: Id {
    if study.covers_all_in(tree, ignored, folder) { grown.covers_all_in(later, ignored, folder) }
  }
}

proof fn path_stays(
  study: Study,
  grown: Study,
  tree: Tree,
  later: Tree,
  ignored: Names,
  from: Id,
  path: [u8],
) {
  require grown.includes(study), later.extends(tree), study.covers(tree, ignored, from, path)
  claim grown.covers(later, ignored, from, path)

  routes.route_stays(tree, later, from, path)
}

pub proof fn stays_complete(study: Study, tree: Tree, later: Tree, ignored: Names, path: [u8]) {
  require study.is_complete(tree, ignored, path), later.extends(tree)
  claim study.is_complete(later, ignored, path)

  path_stays(study, study, tree, later, ignored, tree.root(), path)
}

// A step that's excused holds another, which goes no later. Going down has to end at a need.
proof fn hit_from_below(
  study: Study,
  seen: Tree,
  played: Playback,
  ignored: Names,
  steps: [Id],
  end: Id,
  step: Id,
) {
  require every each in steps {
    study.depends_on(each) or is_excused(seen, ignored, steps, end, each)
  }

  require seen.nodes.get(Int(end)) is some(node) and not is_ignored(ignored, node.path)
  require steps.has(step), played.site.tree.keeps_nodes_of(seen)
  decreases max(seen.nodes.size - Int(step), 0)
  claim study.is_hit_with(step, played)

  if steps.first_where(other => seen.nodes.get(Int(other))?.parent == step) is some(inner) {
    hit_from_below(study, seen, played, ignored, steps, end, inner)
  }
}
