import system { FakeDisk }
import zone { Zone }
import ./disks { at, make_file, make_link }

with Fs, Disk, FileInfo, FileControl = FakeDisk.new()

test "a date is in the future from a nanosecond after now" {
  var tree = Tree(-1)
  _ = tree.add(tree.root(), "now", :folder, 0)
  id = tree.add(tree.root(), "next", :folder, 1)
  expect dated_after(tree, Moment.epoch()) == [FutureDate { id, modified: 1 }]
}

// Returns all that the first of these studies loses.
fn losses_of(names: [Text], text: Str) -> List<Text> {
  made = make(Request {
    rules: rules.parse(text, "/here", Zone.new_utc()),
    studies: names,
    working_folder: "/here",
    start: at("2030-01-07 12:00"),
    end: at("2030-01-11 00:00"),
    is_live: false,
  })

  site = made.playback.site
  losses = outlook.losses(made.studies[0], site.removals)
  losses.map(loss => "{site.tree.nodes[loss.need.step].path} {loss.removal}")
}

table Rule    | written: Str {
  file        | "run wrf/latest/out at @daily as file"
  linked_file | "run wrf/latest/post/maps/rain at @daily as file"
  inner_link  | "run wrf/latest/post at @daily latest newest"
  second_link | "run newest/maps/rain at @daily delay 1h as file"
  old_folders | "clean store/* at @daily age 2d"
  newest_file | "clean wrf/latest/* at @daily keep 1 by name"
  deep_files  | "clean wrf/latest/**/maps/* at @daily age 2d"
  exact_file  | "clean newest/maps/rain at @daily age 2d"
}

test "a study loses the same, however much else is surveyed" (drawn: [Rule; 3]) {
  for hour in ["00", "12"] {
    for path in ["wrf/{hour}/out", "wrf/{hour}/rsl", "store/{hour}/rain"] { make_file(path) }
    make_link("wrf/{hour}/post/maps", "/here/store/{hour}")
  }

  make_link("wrf/latest", "12")
  text = `run wrf/%H at "0 */12 * * *" latest wrf/latest`
    + drawn.map(rule => "\n{rule.written}").join("")
  for study in ["wrf/00/out", "store/00/rain"] {
    expect losses_of([study], text) == losses_of([study, "."], text)
  }
}
