import system { FakeDisk }
import zone { Zone }
import ./disks { at, make_file, make_folder, make_link, set_modified }
import ./survey { Survey }
import ./studies

with Fs, Disk, FileInfo, FileControl = FakeDisk.new()

// Plays from noon on January 7 to the end of that month. Returns "PATH DAY" for each removal of
// something that's on the disk now, sorted.
fn removed(text: Str) -> List<Text> {
  (start, end) = (at("2027-01-07 12:00"), at("2027-02-01 00:00"))
  given = rules.parse(text, "/here", Zone.new_utc())
  var survey = Survey()
  _ = studies.trace_study(edit survey, "everything", "/here")
  found = reach.explore(edit survey, given.cleanups)
  playback = play(survey.tree, found, start, end)
  lines = playback.removals.filter_map((id, removal) => {
    node = try survey.tree.nodes.get(Int(id))
    "{node.path.trim_prefix("/here/")} {zone.format("%-d", removal.at)}"
  })

  lines.sorted()
}

fn dated_folder(path: Str, when: Str) {
  make_folder(path)
  set_modified(path, when)
}

fn dated_file(path: Str, when: Str) {
  make_file(path)
  set_modified(path, when)
}

test "a file goes at the first cleanup after it's old enough" {
  dated_file("overdue", "2020-01-01 00:00")
  dated_file("recent", "2027-01-07 06:00")
  dated_file("future", "2027-01-20 00:00")
  dated_file("far", "2099-01-01 00:00")
  expect removed("clean * at @daily age 3d") == ["future 23", "overdue 8", "recent 11"]
  expect removed("clean * at @weekly age 3d") == ["future 24", "overdue 10", "recent 17"]
}

test "a folder takes all that's in it, but a link doesn't take its target" {
  dated_file("kept", "2020-01-01 00:00")
  dated_file("run/deep/new", "2099-01-01 00:00")
  make_link("run/link", "../kept")
  set_modified("run", "2027-01-01 00:00")
  expect removed("clean run at @daily age 10d")
    == ["run 11", "run/deep 11", "run/deep/new 11", "run/link 11"]
}

test "a link is aged by its own time" {
  dated_file("file", "2099-01-01 00:00")
  make_link("link", "file")
  set_modified("link", "2027-01-01 00:00")
  expect removed("clean * at @daily age 10d") == ["link 11"]
}

test "removing a file makes its folder new again" {
  dated_file("run/scratch", "2027-01-06 00:00")
  set_modified("run", "2027-01-06 00:00")
  expect removed("clean run at @daily age 10d\nclean run/scratch at @daily age 3d")
    == ["run 19", "run/scratch 9"]
}

test "what one cleanup has removed doesn't count for the next" {
  dated_folder("a", "2027-01-01 00:00")
  dated_folder("b", "2027-01-02 00:00")
  (by_age, by_count) = ("clean b at @daily age 1d", "clean * at @daily keep 1")
  expect removed("{by_age}\n{by_count}") == ["b 8"]
  expect removed("{by_count}\n{by_age}") == ["a 8", "b 8"]
}

test "the newest can be chosen by name" {
  dated_folder("a", "2027-01-02 00:00")
  dated_folder("b", "2027-01-01 00:00")
  expect removed("clean * at @daily keep 1") == ["b 8"]
  expect removed("clean * at @daily keep 1 by name") == ["a 8"]
}
