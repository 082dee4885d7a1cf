// Plays the coming weeks forward on the tree in memory, and notes when each node is removed.
// This file drives the events, and its parts carry them out.
part playback/landing, playback/removing, playback/renewing, proofs/playback

import ./agenda { Event }
import ./chains { Walk }
import ./evidence { Evidence }
import ./reach { Reach, Unseen }
import ./retention { Age, age_of }
import ./routes { route }
import ./rules { Cleanup, Output }
import ./run_paths { RunPath }
import ./site { Removal, Site }
import ./timetable { Arrival }
import ./tree { Contents, Id, Inode, Kind, Stamp, Tree, join, stamp_at }

pub type Playback {
  pub readonly site: Site,
  pub readonly evidence: Evidence = Evidence(),  // It's told what happens, and never asked.
  now: Moment,
}
  // Nothing outlasts the folder that it's in.
  claim every id: Id, node in @site.tree.nodes {
    if node.parent is some(folder) and @site.removals.get(folder) is some(above) {
      @site.removals.get(id) is some(own) and own.at <= above.at
    }
  }

  // A removal has the time at which it's played. Time only goes forward, and a removal is never
  // changed, so that's the first time that anything takes the node.
  claim every _, removal in @site.removals { removal.at <= @now }
  claim every method except [play_event] { @now == old @now }
  claim every method { @now >= old @now and changed_at(@now, old @site, @site) }

// All that's different about a site happened at this moment.
spec fn changed_at(now: Moment, earlier: Site, later: Site) -> Bool {
  later.keeps_layout_of(earlier)
    and (every id, removal in earlier.removals { later.removals.get(id) == removal })
    and (every id, removal in later.removals { earlier.removals.has(id) or removal.at == now })
    and every index, was in earlier.tree.nodes {
      later.tree.nodes[index].modified == was.modified
        or later.tree.nodes[index].modified == now.micros() * 1000
    }
}

// Links that changed have led to these parts of the disk, which the survey didn't read.
pub data Unsurveyed { parts: List<Unseen> }

// Plays all that's due after `start` and before `end`.
pub fn play(
  take tree: Tree,
  cleanups: [Cleanup],
  arrivals: [Arrival],
  start: Moment,
  end: Moment,
) -> Playback {
  proved require every id: Id, _ in tree.nodes { tree.is_named(id) }

  // Every event is played, once and in its turn.
  spec planned = agenda.events(cleanups, arrivals, start, end)
  claim before Playback.play_event(_, event, _) {
    planned.get(Playback.play_event.calls.size) == event
  }

  claim if succeeds { Playback.play_event.calls.size == planned.size }

  claim if succeeds { result.site.unseen.is_empty() }

  // Nothing that was surveyed outlasts a cleanup that matches it then, and for which it's too old.
  claim if succeeds {
    result.site.tree.keeps_nodes_of(tree)
      and every Playback.play_event(then, event, _) returned _ {
        leaves_nothing_old(event, tree, then.site.reach, result.site)
      }
  }

  events = agenda.events(cleanups, arrivals, start, end)
  var playback = Playback { site: Site(tree, cleanups), now: events.first()?.at else start }
  playback.rematch()
  playback.evidence.note_start(playback.site)

  spec first = playback.site
  for event in events {
    // A time that has changed isn't in the future, which is what `stays_clean` rests on.
    invariant playback.site.keeps_layout_of(first)
      and renewed_by(playback.now, first, playback.site)
    invariant every Playback.play_event(then, past, _) returned _ {
      leaves_nothing_old(past, first.tree, then.site.reach, playback.site)
    }

    spec earlier = playback
    playback.play_event(event, arrivals) catch obstacle {
      playback.refuse_guesses()  // A wrong one may have made the obstacle.
      fail obstacle
    }

    proof stays_clean(first, earlier.site, playback.site, event.at)
  }

  playback.rematch()  // The runs since the last cleanup are evidence too.
  playback.refuse_guesses()
  playback
}

fn Playback.play_event(edit self, event: Event, arrivals: [Arrival]) {
  proved require event.at >= @now
  claim @now == event.at
  claim leaves_nothing_old(event, old @site.tree, @site.reach, @site)
  claim match event.action {
    :arrival(index) => arrivals.get(index) is some(arrival) and Playback.land(_, arrival) called
    :cleanup(index) => Playback.clean(_, index) called
  }

  @now = event.at
  match event.action {
    :arrival(index) => @land(arrivals[index])
    :cleanup(index) => {
      @rematch()
      @clean(index)
    }
  }
}

// Fails if anything was taken to be missing only because the survey didn't look for it.
pub fn Playback.refuse_guesses(self) {
  if not @site.unseen.is_empty() { fail Unsurveyed { parts: @site.unseen.keys() } }
}

// Brings each cleanup's candidates up to date with the folders and links as they now are.
pub fn Playback.rematch(edit self) {
  claim @site.is_matched() and @site.has_same_disk_as(old @site)

  for folder in @site.rematch() { @evidence.note_rematched(@site, folder) }
}

// If this is a cleanup by age, each node of `tree` that it selects has gone by then, unless it's
// too young. It's enough to be too young by the time that it had at the survey, or has at the end.
spec fn leaves_nothing_old(event: Event, tree: Tree, reach: Reach, site: Site) -> Bool {
  :cleanup(cleanup) = event.action else return true
  some(:remove_at(age)) = reach.cleanups.get(cleanup)?.policy else return true
  every id: Id, was in tree.nodes {
    if reach.selects(cleanup, was)
        and site.tree.nodes.get(Int(id)) is some(node)
        and has_reached(age, was.modified, event.at)
        and has_reached(age, node.modified, event.at) {
      site.removals.get(id) is some(removal) and removal.at <= event.at
    }
  }
}

spec fn has_reached(age: Age, modified: Stamp, now: Moment) -> Bool {
  age_of(modified, now) >= age.micros() * 1000
}
