// Finds all that a case study depends on.
part proofs/studies

import ./chains { Chain, Fault }
import ./patterns { Names }
import ./playback { Playback }
import ./routes { route }
import ./survey { Survey }
import ./tree { Id, Node, Tree, name_at }

// A file, folder or link that a study depends on. `through` is a link of the study's that leads
// there, and is none for the study's own folder and what's in it.
pub data Need { step: Id, through: Id? }

pub data Dangling { fault: Fault, through: Id? }

// A folder that isn't ignored comes before what's in it in `needs`, and no step is there twice.
pub data Study {
  name: Text,
  needs: List<Need> = [],
  folders: Set<Id> = Set(),  // those of which it needs all, and not just a way through
  dangling: List<Dangling> = [],
}

// The study has all that it takes to open its own path, and then each name that isn't ignored in
// each folder that it comes to, however deep.
pub spec fn Study.is_complete(self, tree: Tree, ignored: Names, path: [u8]) -> Bool {
  @covers(tree, ignored, tree.root(), path)
    and every folder in @folders { @covers_all_in(tree, ignored, folder) }
}

pub spec fn Study.covers_all_in(self, tree: Tree, ignored: Names, folder: Id) -> Bool {
  tree.is_listed(folder) and every id: Id, node in tree.nodes {
    if tree.lists(folder, id) and not is_ignored(ignored, node.path) {
      @covers(tree, ignored, folder, node.last_name())
    }
  }
}

// The path leads somewhere, and each step on the way is needed or excused. If it ends at a folder,
// even an ignored one, all of that is needed.
pub spec fn Study.covers(self, tree: Tree, ignored: Names, from: Id, path: [u8]) -> Bool {
  way = route(tree, from, path)
  end = way.end else return false
  node = tree.nodes.get(Int(end)) else return false
  (every step in way.steps {
    @depends_on(step) or is_excused(tree, ignored, way.steps, end, step)
  }) and if node.kind is :folder { @folders.has(end) }
}

// An ignored step is excused if it's the end, if the end is only an ignored file, or if it holds
// another step, which can't outlast it.
spec fn is_excused(tree: Tree, ignored: Names, steps: [Id], end: Id, step: Id) -> Bool {
  node = tree.nodes.get(Int(step)) else return false
  is_ignored(ignored, node.path)
    and (step == end
      or is_ignored_file(tree, ignored, end)
      or any other in steps { tree.nodes.get(Int(other))?.parent == step })
}

spec fn is_ignored_file(tree: Tree, ignored: Names, id: Id) -> Bool {
  node = tree.nodes.get(Int(id)) else return false
  node.kind is :file(_) | :special and is_ignored(ignored, node.path)
}

// So none is a loss, counts for any bytes or is in a plan.
spec fn Study.needs_no_ignored_file(self, tree: Tree, ignored: Names) -> Bool {
  every need in @needs {
    Int(need.step) < tree.nodes.size and not is_ignored_file(tree, ignored, need.step)
  }
}

pub spec fn Study.depends_on(self, step: Id) -> Bool {
  any need in @needs { need.step == step }
}

spec fn is_ignored(ignored: Names, path: Text) -> Bool {
  has_name_in(ignored, path) returns _ and has_name_in(ignored, path)
}

fn has_name_in(names: Names, path: Str) -> Bool { names.has(name_at(path)) }

// Ignoring names can't hide or put off a loss of data. If any step on the way to something that
// isn't ignored goes, then one of the study's needs has gone by then.
pub proof fn no_loss_is_hidden(
  study: Study,
  seen: Tree,
  played: Playback,
  ignored: Names,
  from: Id,
  path: [u8],
) {
  spec way = route(seen, from, path)

  require study.covers(seen, ignored, from, path), played.site.tree.keeps_nodes_of(seen)
  require way.end is some(end) and not is_ignored(ignored, seen.nodes[end].path)

  claim every step in way.steps { study.is_hit_with(step, played) } by {
    hit_from_below(study, seen, played, ignored, way.steps, way.end else from, step)
  }
}

spec fn Study.is_hit_with(self, step: Id, played: Playback) -> Bool {
  removal = played.site.removals.get(step) else return true
  any need in @needs {
    played.site.removals.get(need.step) is some(loss) and loss.at <= removal.at
  }
}

// No link has dangled, and no read has failed.
spec fn is_clear(study: Study, survey: Survey) -> Bool {
  study.dangling.is_empty() and survey.gaps.is_empty()
}

type Trace {
  study: Study,
  ignored: read Names,
  needed: Set<Id> = Set(),
  folders_left: Deque<Need> = Deque(),
}
  claim every step in @needed { @study.depends_on(step) }
  claim every method { @builds_on(old self) }

// `path` is absolute. A link to a folder needs all that's in that folder, and its links in turn.
pub fn trace_study(edit survey: Survey, name: Str, path: Str, ignored: Names) -> Study {
  claim if is_clear(result, survey) { result.is_complete(survey.tree, ignored, path) }
  claim result.needs_no_ignored_file(survey.tree, ignored)
  claim result.name == name and survey.continues(old survey)

  var found = Trace { study: Study { name }, ignored }
  found.follow(edit survey, survey.tree.root(), path, none)
  while found.folders_left.first() is some(folder) {
    invariant if is_clear(found.study, survey) { found.is_on_track(survey.tree, path) }

    spec earlier = found
    spec seen = survey.tree
    found.search(edit survey, folder)
    proof if is_clear(found.study, survey) {
      cover_stays(earlier.study, found.study, seen, survey.tree, ignored)
    }

    prove if is_clear(found.study, survey) { found.is_on_track(survey.tree, path) }
    _ = found.folders_left.pop_front()
  }

  found.study
}

fn Trace.search(edit self, edit survey: Survey, folder: Need) {
  require survey.tree.nodes[folder.step].kind is :folder
  proved require @study.needs_no_ignored_file(survey.tree, @ignored)
  claim @study.needs_no_ignored_file(survey.tree, @ignored)
  claim if is_clear(@study, survey) { @study.covers_all_in(survey.tree, @ignored, folder.step) }
  claim survey.continues(old survey)

  entries = survey.list(folder.step)
  spec listed = survey.tree
  for done, id in entries {
    // The entries so far stay covered, although following a link adds to the tree.
    invariant @builds_on(old self) and survey.continues(old survey) and survey.tree.extends(listed)
    invariant @study.needs_no_ignored_file(survey.tree, @ignored)
    invariant if is_clear(@study, survey) {
      every each in entries[..done] {
        is_ignored(@ignored, listed.nodes[each].path)
          or @study.covers(survey.tree, @ignored, folder.step, listed.nodes[each].last_name())
      }
    }

    if has_name_in(@ignored, survey.tree.nodes[id].path) { continue }

    spec earlier = @study
    spec seen = survey.tree
    @visit(edit survey, folder, id)
    proof cover_stays(earlier, @study, seen, survey.tree, @ignored)
  }
}

fn Trace.visit(edit self, edit survey: Survey, folder: Need, id: Id) {
  proved require survey.tree.nodes.get(Int(id)) is some(node) and node.parent == folder.step
  proved require survey.tree.nodes[folder.step].kind is :folder
  proved require not is_ignored_file(survey.tree, @ignored, id)
  proved require @study.needs_no_ignored_file(survey.tree, @ignored)
  claim @study.needs_no_ignored_file(survey.tree, @ignored)
  claim if is_clear(@study, survey) {
    @study.covers(survey.tree, @ignored, folder.step, (old survey).tree.nodes[id].last_name())
  }

  claim survey.continues(old survey)

  @need(id, folder.through)

  // Anything but a link is the only step on its own route.
  proof if survey.tree.nodes[id].kind is not :link(_) {
    routes.one_step(survey.tree, folder.step, id)
  }

  match survey.tree.nodes[id].kind {
    :folder => @enter(id, folder.through)
    :link(_) => {
      link_name = "{survey.tree.nodes[id].name()}"
      @follow(edit survey, folder.step, link_name, folder.through else id)
    }
    :file(_) | :special => {}
  }
}

fn Trace.follow(edit self, edit survey: Survey, from: Id, path: Str, through: Id?) {
  proved require @study.needs_no_ignored_file(survey.tree, @ignored)
  claim @study.needs_no_ignored_file(survey.tree, @ignored)
  claim if is_clear(@study, survey) { @study.covers(survey.tree, @ignored, from, path) }
  claim survey.continues(old survey)

  chain = chains.follow(edit survey, from, path)
  proof routes.file_is_end(survey.tree, from, path)
  counted = chain.steps.filter(step => counts(survey.tree, @ignored, chain, step))
  for done, step in counted {
    invariant every earlier in counted[..done] { @study.depends_on(earlier) }

    @need(step, through)
  }

  match chain.end {
    :reached(id) => if survey.tree.nodes[id].kind is :folder { @enter(id, through) }
    :dangling(fault) => @study.dangling.push(Dangling { fault, through })
    :unreadable => {}  // The survey has it among its gaps.
  }
}

// An ignored step counts only if data could be cut off by its loss, with no other loss to show it.
fn counts(tree: Tree, ignored: Names, chain: Chain, step: Id) -> Bool {
  if not has_name_in(ignored, tree.nodes[step].path) { return true }

  leads_to_data = match chain.end {
    :reached(end) => step != end and may_be_data(tree.nodes[end], ignored)
    :dangling(_) => false
    :unreadable => true
  }

  match tree.nodes[step].kind {
    :link(_) => leads_to_data
    :folder => leads_to_data and not chain.steps.any(other => tree.nodes[other].parent == step)
    :file(_) | :special => false
  }
}

fn may_be_data(node: Node, ignored: Names) -> Bool {
  node.kind is not (:file(_) | :special) or not has_name_in(ignored, node.path)
}

fn Trace.need(edit self, step: Id, through: Id?) {
  claim @study.depends_on(step)

  if @needed.add(step) { @study.needs.push(Need { step, through }) }
}

fn Trace.enter(edit self, folder: Id, through: Id?) {
  claim @study.folders.has(folder)

  if @study.folders.add(folder) { @folders_left.push_back(Need { step: folder, through }) }
}
