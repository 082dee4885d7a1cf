// The tree as runs and cleanups change it. Each change keeps the cleanups' candidates in step.
import ./links { Links }
import ./reach { Match, Progress, Reach, Unseen }
import ./retention { Candidates, Rank, age_of }
import ./rules { Cleanup }
import ./tree { Id, Kind, Node, Stamp, Tree }

// `line` is the line of the rules that's to blame.
pub data Removal { at: Moment, line: Int }

pub type Site {
  pub readonly tree: Tree,
  pub readonly removals: Map<Id, Removal> = Map(),
  pub readonly reach: Reach,
  pub readonly candidates: List<Candidates>,  // for each cleanup
  pub readonly unseen: Set<Unseen> = Set(),   // what was only guessed to be missing
  links: Links = Links(),                     // those that a pattern goes through
  stale: Set<Id>,                             // folders and links where `reach` may be out of date
}
  // A cleanup's candidates are just the nodes that it selects and that are still there, each in
  // the place that its present time gives it.
  claim @candidates.size == @reach.cleanups.size
  claim every cleanup, line in @candidates {
    every rank: Rank {
      line.has(rank)
        == (is_there(@tree, @removals, rank.2)
          and belongs(@reach, cleanup, @tree.nodes[rank.2], rank))
    }
  }

  // A node has its name until it's removed, and no longer.
  claim every id, _ in @removals { Int(id) < @tree.nodes.size }
  claim every id: Id, _ in @tree.nodes { @tree.is_named(id) == not @removals.has(id) }

spec fn is_there(tree: Tree, removals: Map<Id, Removal>, id: Id) -> Bool {
  Int(id) < tree.nodes.size and not removals.has(id)
}

pub spec fn Site.has(self, id: Id) -> Bool { is_there(@tree, @removals, id) }

// The cleanup selects the node, and this is its rank.
spec fn belongs(reach: Reach, cleanup: Int, node: Node, rank: Rank) -> Bool {
  rule = reach.cleanups.get(cleanup) else return false
  reach.selects(cleanup, node)
    and rank.1 == reach.spelling(cleanup, node)
    and rank.0 == if rule.order is :time { node.modified } else { 0 }
}

// The earlier nodes are where they were, and there are the same cleanups.
pub spec fn Site.keeps_layout_of(self, earlier: Site) -> Bool {
  @tree.keeps_nodes_of(earlier.tree)
    and @tree.has_bind_mounts() == earlier.tree.has_bind_mounts()
    and identical(@reach.cleanups, earlier.reach.cleanups)
}

// The cleanups have no candidates until `rematch` is called.
pub fn Site.new(take tree: Tree, take cleanups: List<Cleanup>) -> Site {
  proved require every id: Id, _ in tree.nodes { tree.is_named(id) }
  claim identical(result.tree, tree)
    and identical(result.reach.cleanups, cleanups)
    and result.removals.is_empty()

  candidates = List.filled(cleanups.size, Candidates())
  stale = Set.of([tree.root()])
  Site { tree, reach: Reach(cleanups), candidates, stale }
}

// No folder or link has come or gone since the patterns were last matched.
pub spec fn Site.is_matched(self) -> Bool { @stale.is_empty() }

// Matches the patterns again, wherever a folder or a link that came or went can have changed their
// way. Returns the folders where it did.
pub fn Site.rematch(edit self) -> Set<Id> {
  claim @is_matched() and @has_same_disk_as(old self)

  var changed = Set<Id>()
  while not @stale.is_empty() {
    for id in replace(edit @stale, Set()) {
      if @tree.nodes[id].kind is :link(_) {
        @follow_again(id)
      } else if not @removals.has(id) {
        progress = @reach.find_progress(@tree, id, @links.leading_to(id))
        if @reach.has_progress(id, progress) { continue }
        @set_progress(id, progress)
        changed.add(id)
      }
    }
  }

  for folder in changed { @unseen.extend(@reach.unseen_in(@tree, folder)) }

  changed
}

pub spec fn Site.has_same_disk_as(self, earlier: Site) -> Bool {
  identical(@tree, earlier.tree)
    and identical(@removals, earlier.removals)
    and identical(@reach.cleanups, earlier.reach.cleanups)
}

fn Site.follow_again(edit self, link: Id) {
  if @links.forget(link) is some(former) { @stale.add(former) }
  if @removals.has(link) or @reach.progress_past(@tree.nodes[link]).is_empty() { return }

  match @links.follow(@tree, link) {
    :folder(target) => @stale.add(target)
    :unseen(path) => @guess_missing(path)
    :no_folder => {}
  }
}

pub fn Site.guess_missing(edit self, path: Str) { @unseen.add(:path(path)) }

fn Site.set_progress(edit self, folder: Id, take progress: List<Progress>) {
  claim @has_same_disk_as(old self)

  present = @tree.nodes[folder].children.filter(id => not @removals.has(id))
  for done, id in present {
    invariant @candidates.size == @reach.cleanups.size
    invariant every cleanup, line in @candidates {
      every rank: Rank {
        line.has(rank) == ((old @candidates)[cleanup].has(rank) and not present[..done].has(rank.2))
      }
    }

    withdraw(edit @candidates, @reach, id, @tree.nodes[id])
  }

  @reach.set_progress(folder, progress)
  spec others = @candidates
  for done, id in present {
    invariant @candidates.size == @reach.cleanups.size
    invariant every cleanup, line in @candidates {
      every rank: Rank {
        line.has(rank)
          == (others[cleanup].has(rank)
            or (present[..done].has(rank.2)
              and belongs(@reach, cleanup, @tree.nodes[rank.2], rank)))
      }
    }

    enlist(edit @candidates, @reach, id, @tree.nodes[id])
  }

  @stale.extend(present.filter(id => can_lead_on(@tree.nodes[id].kind)))
}

fn can_lead_on(kind: Kind) -> Bool { kind is :folder | :link(_) }

// Call this for each node that comes or goes.
fn Site.note_change(edit self, id: Id) {
  if not can_lead_on(@tree.nodes[id].kind) { return }
  @stale.add_all(@links.take_affected(@tree.nodes[id].path))
  @stale.add(id)
}

pub spec fn Site.is_candidate(self, cleanup: Int, id: Id) -> Bool {
  @has(id) and @reach.selects(cleanup, @tree.nodes[id])
}

// Returns what a cleanup would take if it ran at `now`.
pub fn Site.due(self, cleanup: Size, now: Moment) -> List<Id> {
  require cleanup < @reach.cleanups.size
  proved require @is_matched()
  spec rule = @reach.cleanups[cleanup]
  claim every id in result { @is_candidate(cleanup, id) }

  // By age, that's each candidate whose time in the tree is old enough, and no other.
  claim if rule.policy is :remove_at(age) {
    every id: Id, node in @tree.nodes {
      if @is_candidate(cleanup, id) {
        result.has(id) == (age_of(node.modified, now) >= age.micros() * 1000)
      }
    }
  }

  // By count, none is chosen twice, and as many are left as the rule keeps, if it had that many.
  claim if rule.policy is :keep_newest(count) {
    total = @candidates[cleanup].ranks().size
    total - result.size == min(count, total) and every later in 0..result.size {
      every earlier in 0..later { result[earlier] != result[later] }
    }
  }

  // None that goes is newer than one that stays.
  claim every gone in result {
    every id: Id, kept in @tree.nodes {
      if @is_candidate(cleanup, id) and not result.has(id) {
        @has(gone) and not is_newer(@reach, cleanup, @tree.nodes[gone], kept)
      }
    }
  }

  prove every id: Id, node in @tree.nodes {
    if @is_candidate(cleanup, id) {
      time = if rule.order is :time { node.modified } else { 0 }
      @candidates[cleanup].ranks().has((time, @reach.spelling(cleanup, node), id))
    }
  }

  @candidates[cleanup].due(@reach.cleanups[cleanup].policy, now)
}

spec fn is_newer(reach: Reach, cleanup: Int, node: Node, other: Node) -> Bool {
  if reach.cleanups.get(cleanup)?.order == :time and node.modified != other.modified {
    node.modified > other.modified
  } else {
    reach.spelling(cleanup, node) > reach.spelling(cleanup, other)
  }
}

pub fn Site.add(edit self, folder: Id, name: Str, take kind: Kind, modified: Stamp) -> Id {
  proved require @tree.entry(folder, name) is none
  claim Int(result) == old @tree.nodes.size and @tree.nodes.size == Int(result) + 1
  claim @tree.nodes[result].parent == folder and @tree.nodes[result].modified == modified
  claim @tree.nodes[result].kind == kind and @tree.extends(old @tree)
  claim every index, was in old @tree.nodes { @tree.nodes[index].modified == was.modified }
  claim @keeps_layout_of(old self) and identical(@removals, old @removals)

  id = @tree.add(folder, name, kind, modified)

  // A new folder is empty, whatever the disk has at that path.
  if @tree.nodes[id].kind is :folder { @tree.mark_listed(id) }
  enlist(edit @candidates, @reach, id, @tree.nodes[id])
  @note_change(id)
  id
}

pub fn Site.set_modified(edit self, id: Id, modified: Stamp) {
  proved require @has(id)
  claim @tree.extends(old @tree)
  claim @keeps_layout_of(old self) and identical(@removals, old @removals)
  claim @tree.nodes
    == (old @tree.nodes).with_item_at(Int(id), Node { ..old @tree.nodes[id], modified })

  withdraw(edit @candidates, @reach, id, @tree.nodes[id])
  @tree.set_modified(id, modified)
  enlist(edit @candidates, @reach, id, @tree.nodes[id])
}

pub fn Site.add_view(edit self, folder: Id, view: Id) {
  proved require @tree.has_bind_mounts()
  claim @keeps_layout_of(old self) and identical(@removals, old @removals)
  claim @tree.nodes == old @tree.nodes and @tree.extends(old @tree)

  @tree.add_view(folder, view)
}

// Removes one node, and leaves what's below it to the caller.
pub fn Site.remove(edit self, id: Id, removal: Removal) {
  proved require not @removals.has(id)
  claim @keeps_layout_of(old self) and @tree.nodes == old @tree.nodes
  claim every other: Id {
    @removals.get(other) == if other == id { some(removal) } else { (old @removals).get(other) }
  }

  withdraw(edit @candidates, @reach, id, @tree.nodes[id])
  @tree.free_name(id)
  @removals[id] = removal
  @note_change(id)
}

fn enlist(edit candidates: List<Candidates>, reach: Reach, id: Id, node: Node) {
  claim candidates.size == old candidates.size
  claim every cleanup, line in candidates {
    every rank: Rank {
      line.has(rank)
        == ((old candidates)[cleanup].has(rank)
          or (rank.2 == id and belongs(reach, cleanup, node, rank)))
    }
  }

  matches = reach.matches_of(node)
  for done, found in matches {
    invariant every index, line in candidates {
      every rank: Rank {
        line.has(rank)
          == ((old candidates)[index].has(rank)
            or (matches[..done].any(each => each.cleanup == index)
              and rank.2 == id
              and belongs(reach, index, node, rank)))
      }
    }

    candidates[found.cleanup].add(rank_of(reach, found, id, node))
  }
}

fn withdraw(edit candidates: List<Candidates>, reach: Reach, id: Id, node: Node) {
  claim candidates.size == old candidates.size
  claim every cleanup, line in candidates {
    every rank: Rank {
      line.has(rank)
        == ((old candidates)[cleanup].has(rank)
          and not (rank.2 == id and belongs(reach, cleanup, node, rank)))
    }
  }

  matches = reach.matches_of(node)
  for done, found in matches {
    invariant every index, line in candidates {
      every rank: Rank {
        line.has(rank)
          == ((old candidates)[index].has(rank)
            and not (matches[..done].any(each => each.cleanup == index)
              and rank.2 == id
              and belongs(reach, index, node, rank)))
      }
    }

    candidates[found.cleanup].withdraw(rank_of(reach, found, id, node))
  }
}

fn rank_of(reach: Reach, found: Match, id: Id, node: Node) -> Rank {
  match reach.cleanups[found.cleanup].order {
    :time => (node.modified, found.path, id)
    :name => (0, found.path, id)
  }
}
