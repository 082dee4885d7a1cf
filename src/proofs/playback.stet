// Why nothing that's too old is left at the end, although later events change times.
part of playback

// Each time is still the one that was surveyed, or else was set by `now`.
spec fn renewed_by(now: Moment, first: Site, site: Site) -> Bool {
  every index, was in first.tree.nodes {
    site.tree.nodes.get(index) is some(node)
      and (node.modified == was.modified or age_of(node.modified, now) >= 0)
  }
}

// A later change can't make a node look too old for a cleanup that it has survived.
proof fn stays_clean(first: Site, earlier: Site, later: Site, now: Moment) {
  require renewed_by(now, first, earlier), changed_at(now, earlier, later)
  claim every past: Event {
    every reach: Reach {
      if leaves_nothing_old(past, first.tree, reach, earlier) {
        leaves_nothing_old(past, first.tree, reach, later)
      }
    }
  }
}
