// Runs a cleanup, and removes what that or a run takes, with all that's below it.
part of playback

// Each new removal is blamed on this line. Without bind mounts, it's of one of `tops`, or of
// something in a folder that has just gone.
spec fn took_only(tops: [Id], line: Int, earlier: Site, later: Site) -> Bool {
  every id, removal in later.removals {
    if not earlier.removals.has(id) {
      removal.line == line
        and (tops.has(id)
          or earlier.tree.has_bind_mounts()
          or (later.tree.nodes[id].parent is some(folder)
            and later.removals.has(folder)
            and not earlier.removals.has(folder)))
    }
  }
}

// As with `ls | tail | xargs rm -r`, all that goes is chosen before any of it is removed.
fn Playback.clean(edit self, cleanup: Size) {
  require cleanup < @site.reach.cleanups.size
  proved require @site.is_matched()
  spec rule = old @site.reach.cleanups[cleanup]
  spec due = old @site.due(cleanup, @now)

  // All that's due goes, and nothing else.
  claim every id in due { @site.removals.has(id) }
  claim took_only(due, rule.line, old @site, @site)
  claim leaves_nothing_old(
    Event { at: @now, action: :cleanup(cleanup) },
    old @site.tree,
    old @site.reach,
    @site,
  )

  line = @site.reach.cleanups[cleanup].line
  chosen = @site.due(cleanup, @now)
  for done, id in chosen {
    invariant @now == old @now and changed_at(@now, old @site, @site)
    invariant every gone in chosen[..done] { @site.removals.has(gone) }
    invariant took_only(chosen, line, old @site, @site)

    if not @site.removals.has(id) { @remove(id, line) }
  }
}

// Removes a node and all that's below it, from every view.
fn Playback.remove(edit self, top: Id, line: Int) {
  claim @site.removals.has(top) and took_only([top], line, old @site, @site)

  parent = @site.tree.nodes[top].parent else panic("the root is never a candidate")
  @remove_trees([top] + @site.tree.twins(top), line)
  @renew(parent)
}

fn Playback.remove_trees(edit self, tops: [Id], line: Int) {
  claim every top in tops { @site.removals.has(top) }
  claim took_only(tops, line, old @site, @site)

  var pending = copy tops
  while pending.pop() is some(id) {
    invariant changed_at(@now, old @site, @site) and @site.tree.nodes == old @site.tree.nodes
    invariant took_only(tops, line, old @site, @site)
    invariant every top in tops { @site.removals.has(top) or pending.has(top) }
    invariant every child: Id, node in @site.tree.nodes {
      if node.parent is some(folder) and @site.removals.has(folder) {
        @site.removals.has(child) or pending.has(child)
      }
    }

    invariant @site.tree.has_bind_mounts() or every next in pending {
      tops.has(next)
        or (@site.tree.nodes.get(Int(next))?.parent is some(folder)
          and @site.removals.has(folder)
          and not (old @site.removals).has(folder))
    }

    if @site.removals.has(id) { continue }
    @site.remove(id, Removal { at: @now, line })
    pending.extend(@site.tree.nodes[id].children)
    pending.append(@site.tree.other_views(id).flat_map(view => @site.tree.nodes[view].children))
  }
}
