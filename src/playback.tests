import system { FakeDisk }
import zone { Zone }
import ./disks { at, make_file, make_folder, make_link, set_modified }
import ./rules
import ./survey { Survey }
import ./studies
import ./patterns

with Fs, Disk, FileInfo, FileControl = FakeDisk.new()

// Plays from noon on January 7 to the end of that month. Returns "PATH DAY" for each removal of
// something that's on the disk now, sorted. The fake disk has no bind mounts, so each of `mounts`
// says that two folders are one.
fn removed(text: Str, mounts: [(Str, Str)] = []) -> List<Text> {
  (start, end) = (at("2027-01-07 12:00"), at("2027-02-01 00:00"))
  given = rules.parse(text, "/here", Zone.new_utc())
  var survey = Survey()
  _ = studies.trace_study(edit survey, "everything", "/here", patterns.Names())
  reach.explore(edit survey, given.cleanups)
  arrivals = timetable.arrivals(edit survey, given.runs, start, end)
  var seen = copy survey.tree
  for number, (folder, view) in mounts {
    for path in [folder, view] {
      index = seen.nodes.find_where(node => node.path == "/here/{path}") else panic("not surveyed")
      seen.identify(Id.at(seen.nodes, index), Inode { device: -1, number })
    }
  }

  playback = play(seen, given.cleanups, arrivals, start, end)
  lines = playback.site.removals.filter_map((id, removal) => {
    node = try survey.tree.nodes.get(Int(id))
    "{node.path.trim_prefix("/here/")} {zone.format("%-d", removal.at)}"
  })

  lines.sorted()
}

fn dated_folder(path: Str, when: Str) {
  make_folder(path)
  set_modified(path, when)
}

fn dated_file(path: Str, when: Str) {
  make_file(path)
  set_modified(path, when)
}

test "a file goes at the first cleanup after it's old enough" {
  dated_file("overdue", "2020-01-01 00:00")
  dated_file("recent", "2027-01-07 06:00")
  dated_file("future", "2027-01-20 00:00")
  dated_file("far", "2099-01-01 00:00")
  expect removed("clean * at @daily age 3d") == ["future 23", "overdue 8", "recent 11"]
  expect removed("clean * at @weekly age 3d") == ["future 24", "overdue 10", "recent 17"]
}

test "a folder takes all that's in it, but a link doesn't take its target" {
  dated_file("kept", "2020-01-01 00:00")
  dated_file("run/deep/new", "2099-01-01 00:00")
  make_link("run/link", "../kept")
  set_modified("run", "2027-01-01 00:00")
  expect removed("clean run at @daily age 10d")
    == ["run 11", "run/deep 11", "run/deep/new 11", "run/link 11"]
}

test "a link is aged by its own time" {
  dated_file("file", "2099-01-01 00:00")
  make_link("link", "file")
  set_modified("link", "2027-01-01 00:00")
  expect removed("clean * at @daily age 10d") == ["link 11"]
}

test "removing a file makes its folder new again" {
  dated_file("run/scratch", "2027-01-06 00:00")
  set_modified("run", "2027-01-06 00:00")
  expect removed("clean run at @daily age 10d\nclean run/scratch at @daily age 3d")
    == ["run 19", "run/scratch 9"]
}

test "what one cleanup has removed doesn't count for the next" {
  dated_folder("a", "2027-01-01 00:00")
  dated_folder("b", "2027-01-02 00:00")
  (by_age, by_count) = ("clean b at @daily age 1d", "clean * at @daily keep 1")
  expect removed("{by_age}\n{by_count}") == ["b 8"]
  expect removed("{by_count}\n{by_age}") == ["a 8", "b 8"]
}

test "the newest can be chosen by name" {
  dated_folder("a", "2027-01-02 00:00")
  dated_folder("b", "2027-01-01 00:00")
  expect removed("clean * at @daily keep 1") == ["b 8"]
  expect removed("clean * at @daily keep 1 by name") == ["a 8"]
}

test "a month that was moved to another disk keeps its place by name" {
  for path in ["spill/202612/31", "gfs/202701/06", "gfs/202701/07"] { make_folder(path) }
  make_link("gfs/202612", "../spill/202612")
  expect removed("run gfs/%Y%m/%d at @daily\nclean gfs/*/* at @daily keep 3 by name")
    == ["gfs/202701/06 9", "gfs/202701/07 10", "spill/202612/31 8"]
}

test "a second way to a match doesn't change its place by name" {
  for path in ["disk2/run1/t2m", "disk2/run2/t2m"] { make_file(path) }
  make_link("gfs", "disk2")
  make_link("disk2/current", "run2")
  make_link("disk2/yesterday", "run1")
  expect removed("clean gfs/*/t2m at @daily keep 1 by name") == ["disk2/run1/t2m 8"]
}

test "a run sorts under the year whose choice matches it, though both lead to one folder" {
  for path in ["disk/1231", "disk/0101"] { make_folder(path) }
  for year in ["2029", "2030"] { make_link(year, "disk") }
  cleanup = `clean {2029/12*,2030/0*} at @daily keep 3 by name`
  expect removed("run 2030/%m%d at @daily\n{cleanup}") == ["disk/0101 10", "disk/1231 9"]
}

test "a way with fewer links doesn't spell a name that it doesn't match" {
  for path in ["m/a", "m/b"] { make_folder(path) }
  make_link("z", "m")
  expect removed(`clean {m/b*,z/a*} at @daily keep 1 by name`) == ["m/b 8"]
}

const keep_three = `clean gfs/* at "0 6 * * *" keep 3`

fn make_three_runs() {
  for day in 5..=7 { dated_folder("gfs/0{day}", "2027-01-0{day} 00:00") }
}

test "runs still to come push the old ones out" {
  make_three_runs()
  expect removed(keep_three).is_empty()
  expect removed("{keep_three}\nrun gfs/%d at @daily") == ["gfs/05 8", "gfs/06 9", "gfs/07 10"]
}

test "a run counts from when it lands, even at the cleanup's own minute" {
  make_three_runs()
  expect removed("{keep_three}\nrun gfs/%d at @daily delay 6h")[0] == "gfs/05 8"
  expect removed("{keep_three}\nrun gfs/%d at @daily delay 6h1s")[0] == "gfs/05 9"
}

test "a run that began before the survey lands once, whether or not its folder is there" {
  for day in 4..=each(6, 7) { dated_folder("gfs/0{day}", "2027-01-0{day} 00:00") }
  expect removed("{keep_three}\nrun gfs/%d at @daily delay 13h")[..3]
    == ["gfs/04 8", "gfs/05 9", "gfs/06 10"]
}

test "a run with a future date holds a place until it's overtaken" {
  make_three_runs()
  set_modified("gfs/05", "2027-01-20 12:00")
  expect removed("{keep_three}\nrun gfs/%d at @daily") == ["gfs/05 23", "gfs/06 8", "gfs/07 9"]
}

test "runs count when they land in new folders, behind a link" {
  dated_file("disk2/07/00.nc", "2027-01-07 00:00")
  make_link("gfs", "disk2")
  run = `/%d/%H.nc at "0 0,12 * * *" as file`
  clean = `/*/*.nc at "0 6 * * *" keep 3 only files`
  expect removed("run {each("gfs", "disk2")}{run}\nclean {each("gfs", "disk2")}{clean}")
    == ["disk2/07/00.nc 9"]
}

test "a folder that runs keep landing in never gets old" {
  dated_folder("gfs", "2020-01-01 00:00")
  expect removed("clean gfs at @daily age 2d\nrun gfs/%d at @daily").is_empty()
}

test "a folder that's made again is still looked in, though a link led there" {
  dated_file("disk2/day/first", "2027-01-02 00:00")
  dated_file("models/nam/old", "2027-01-01 00:00")
  make_link("models/gfs", "../disk2/day")
  text = """
    clean disk2/day at "0 13 7 * *" keep 0
    run disk2/day/%d at @daily
    clean models/*/* at @daily keep 2
    """
  expect removed(text) == ["disk2/day 7", "disk2/day/first 7", "models/nam/old 9"]
}

test "a link that has gone leads a cleanup nowhere" {
  dated_file("disk2/t2m", "2027-01-07 00:00")
  make_link("links/gfs", "../disk2")
  make_link("gfs", "links/gfs")
  by_age = "clean gfs/* at @daily age 1d"
  unlink = "clean {each("gfs", "links", "links/gfs")} at @daily keep 0"
  expect removed("{by_age}\n{unlink}").has("disk2/t2m 8")
  expect not removed("{unlink}\n{by_age}").any(line => line.starts_with("disk2"))
}

test "a cleanup goes through a link that a run has made" {
  dated_file("wrf/00/out", "2027-01-07 00:00")
  run = "run wrf/%H at @daily latest links/new"
  pattern = each("links/new/*", "links/*/out", "**/new/**")
  expect removed("{run}\nclean {pattern} at @daily age 2d") == ["wrf/00/out 9"]
}

test "a cleanup goes through a link that dangled until a run made its target" {
  dated_file("models/nam/old", "2027-01-01 00:00")
  make_link("models/gfs", "../disk2")
  expect removed("run disk2/%d at @daily\nclean models/*/* at @daily keep 2")
    == ["models/nam/old 9"]
}

test "a match takes another place by name when the link that spelled it goes" {
  for path in ["disk2/t2m", "gfs/b/t2m"] { make_file(path) }
  for link in ["gfs/a", "gfs/c"] { make_link(link, "../disk2") }
  by_name = "clean gfs/*/t2m at @daily keep 1 by name"
  expect removed(by_name) == ["disk2/t2m 8"]
  expect removed("clean gfs/a at @daily keep 0\n{by_name}") == ["gfs/a 8", "gfs/b/t2m 8"]
}

test "a timetable that can't be kept is refused" {
  make_link("gfs", "unmounted")
  expect removed("run gfs/%d at @daily") fails Obstacle { line: 1, path: "/here/gfs" }
}

test "a run is refused if its own name is taken by another kind of thing" {
  make_file("file")
  make_folder("folder")
  make_link("link", "nowhere")
  (name, kind) = each(("file", "folder"), ("folder", "file"), ("link", "folder"), ("link", "file"))
  expect removed("run {name} at @daily as {kind}") fails Obstacle { line: 1, .. }
}

test "a run lands where the latest link points by then" {
  dated_file("gfs/07/t2m", "2027-01-07 01:00")
  make_link("gfs/latest", "07")
  text = """
    run gfs/%d at @daily latest gfs/latest
    run gfs/latest/t2m at @daily delay 1h as file
    clean gfs/??/t2m at "0 6 * * *" keep 3
    """
  expect removed(text) == ["gfs/07/t2m 10", "gfs/latest 8"]
}

test "a run that lands on a link renews its target, and not the link" {
  dated_folder("disk2/00", "2027-01-07 00:00")
  make_link("gfs/00", "../disk2/00")
  set_modified("gfs/00", "2027-01-07 00:00")
  expect removed("run gfs/%H at @daily\nclean */* at @daily age 3d") == ["disk2/00 13", "gfs/00 10"]
}

test "a file that came early is replaced, and the new one counts once" {
  for day in 5..=7 { dated_file("nam/0{day}", "2027-01-0{day} 00:00") }
  expect removed("run nam/%d at @daily delay 13h as file\nclean nam/* at @daily keep 3")
    == ["nam/05 9", "nam/06 10", "nam/07 7"]
}

test "a run replaces the file that its path leads to, and nothing else" {
  make_file("gfs/07/t2m")
  make_link("gfs/latest", "07")
  make_link("t2m", "gfs/latest/t2m")
  expect removed("run {each("gfs/latest/t2m", "t2m")} at @daily as file") == ["gfs/07/t2m 8"]
  expect removed("run gfs/latest/wind at @daily as file").is_empty()
  expect removed("run gfs/latest at @daily").is_empty()
}

test "the next run replaces a link to the latest one" {
  make_three_runs()
  make_link("gfs/latest", "07")
  expect removed("run gfs/%d at @daily latest gfs/latest") == ["gfs/latest 8"]
  expect removed("run gfs/%d at @daily latest links/new").is_empty()
  expect removed("run gfs/%d at @daily latest gfs/07") fails Obstacle {
    line: 1,
    path: "/here/gfs/07",
  }
}

test "what's removed goes from every place where it's mounted" {
  for path in ["disk/run/t2m", "all/run/t2m", "one/wind"] { make_file(path) }
  expect removed("clean disk/run at @daily keep 0", [("disk", "all"), ("disk/run", "one")])
    == ["all/run 8", "all/run/t2m 8", "disk/run 8", "disk/run/t2m 8", "one/wind 8"]
}

test "a removal makes its folder new wherever that's mounted" {
  for view in ["disk/run", "all/run"] {
    dated_file("{view}/scratch", "2027-01-06 00:00")
    set_modified(view, "2027-01-06 00:00")
  }

  text = "clean all/run at @daily age 10d\nclean disk/run/scratch at @daily age 3d"
  expect removed(text, [("disk", "all"), ("disk/run", "all/run")])
    == ["all/run 19", "all/run/scratch 9", "disk/run 19", "disk/run/scratch 9"]
}

test "a folder that goes through a mount below it doesn't come back as the newest" {
  make_folder("a/new/run/up")
  dated_folder("b/old", "2027-01-01 00:00")
  text = "clean a/new/run at @daily keep 0\nclean */* at @daily keep 1"
  expect removed(text, [("a", "a/new/run/up")]) == ["a/new 8", "a/new/run 8", "a/new/run/up 8"]
}

test "a run counts for a cleanup that sees its folder through a mount" {
  for view in ["disk", "all"] { dated_folder("{view}/07", "2027-01-07 00:00") }
  expect removed("run disk/%d at @daily\nclean all/* at @daily keep 2", [("disk", "all")])
    == ["all/07 9", "disk/07 9"]
}

// VIEW stands for either mount of the folder.
table Rule      | written: Str {
  new_folder    | "run VIEW/%d at @daily latest VIEW/latest"
  new_file      | "run VIEW/%d/t2m at @daily as file"
  same_folder   | "run VIEW/07 at @daily"
  same_file     | "run VIEW/07/t2m at @daily as file"
  inside        | "run VIEW/07/%d at @daily"
  count_folders | "clean VIEW/* at @daily keep 3"
  count_files   | "clean VIEW/??/* at @daily keep 3"
  age_folders   | "clean VIEW/* at @daily age 5d"
  age_files     | "clean VIEW/??/* at @daily age 4d"
}

test "a rule means the same through either mount" (drawn: [(Rule, Bool); 4]) {
  for view in ["disk", "all"] {
    dated_file("{view}/07/t2m", "2027-01-07 00:00")
    set_modified("{view}/07", "2027-01-07 00:00")
  }

  var plain = "", mixed = ""
  for (rule, is_mounted) in drawn {
    plain += "{rule.written.replace("VIEW", "disk")}\n"
    mixed += "{rule.written.replace("VIEW", if is_mounted { "all" } else { "disk" })}\n"
  }

  unmounted = removed(plain)
  expect removed(mixed, [("disk", "all"), ("disk/07", "all/07")])
    == unmounted.map(line => line.replace("disk", "all")) + unmounted
}
