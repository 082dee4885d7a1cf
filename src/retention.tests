import system { FileTime }
import ./disks { at }

const day = 24h

fn noon() -> Moment { at("2027-01-07 12:00") }

// Each candidate is a path and its date. Returns the paths that go at `now`.
fn swept(candidates: [(Str, Stamp)], policy: Policy, now: Moment) -> Text {
  var line = Candidates()
  var names = tree.Tree(0)
  for (path, modified) in candidates {
    line.add((modified, path, names.add(names.root(), path, :special, modified)))
  }

  line.due(policy, now).map(id => "{names.nodes[id].name()}").join(" ")
}

test "a file goes at the limit, and not a nanosecond short of it" {
  limit = stamp_at(noon() - day)
  expect swept([("a", limit + 1), ("b", limit), ("c", limit - 1)], :remove_at(day), noon()) == "c b"
}

test "a future date is aged from that date" {
  files = [("early", stamp_at(noon() + day * 10))]
  expect swept(files, :remove_at(day * 3), noon() + day * each(0, 3, 10, 12)) == ""
  expect swept(files, :remove_at(day * 3), noon() + day * 13) == "early"
}

test "the furthest dates that a disk can store are aged too" {
  first = tree.stamp_of(FileTime.from_seconds(Int.min_value()))
  last = tree.stamp_of(FileTime.from_seconds(Int.max_value()))
  policy: Policy = each(:remove_at(0s), :keep_newest(1))
  expect swept([("last", last), ("first", first)], policy, noon()) == "first"
}

test "the newest stay, and the path settles a tie" {
  runs: List<(Str, Stamp)> = [("c", 5), ("a", 9), ("b", 5)]
  expect swept(runs, :keep_newest(each(3, 4)), noon()) == ""
  expect swept(runs, :keep_newest(2), noon()) == "b"
  expect swept(runs, :keep_newest(0), noon()) == "b c a"
  expect swept([], :keep_newest(0), noon()) == ""
}
