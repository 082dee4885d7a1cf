// Gives the present time to what a run or a removal has changed.
part of playback

// Linux sets a folder's time whenever a name is added to it or removed from it, which makes the
// folder new again for every cleanup, in every view.
fn Playback.renew(edit self, id: Id) {
  claim identical(@site.removals, old @site.removals) and @site.tree.extends(old @site.tree)
  claim if @site.has(id) { age_of(@site.tree.nodes[id].modified, @now) == 0 }

  for view in @site.tree.other_views(id) { @touch(view) }
  @touch(id)
}

fn Playback.touch(edit self, id: Id) {
  claim identical(@site.removals, old @site.removals) and @site.tree.extends(old @site.tree)
  claim if @site.has(id) { age_of(@site.tree.nodes[id].modified, @now) == 0 }

  if @site.removals.has(id) or @site.tree.nodes[id].modified == stamp_at(@now) { return }
  @site.set_modified(id, stamp_at(@now))
}
