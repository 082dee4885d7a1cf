import system { FakeDisk }
import zone { Zone }
import ./disks { at, make_file, make_link }
import ./losses { lost_by }
import ./site { Removal }

with Fs, Disk, FileInfo, FileControl = FakeDisk.new()

test "a date is in the future from a nanosecond after now" {
  var tree = Tree(-1)
  _ = tree.add(tree.root(), "now", :folder, 0)
  id = tree.add(tree.root(), "next", :folder, 1)
  expect dated_after(tree, Moment.epoch()) == [FutureDate { id, modified: 1 }]
}

fn forecast_of(
  names: [Text],
  text: Str,
  days: Int,
  ignored: Names = Names(),
  working_folder: Str = "/here",
) -> Forecast {
  make(Request {
    rules: rules.parse(text, "/here", Zone.new_utc()),
    studies: names,
    ignored,
    working_folder,
    start: at("2030-01-07 12:00"),
    end: at("2030-01-08 00:00") + 24h * days,
    is_live: false,
  })
}

// Returns all that the first of these studies loses in three days, and then what of it dangles.
fn troubles_of(
  names: [Text],
  text: Str,
  ignored: Names = Names(),
  working_folder: Str = "/here",
) -> List<Text> {
  made = forecast_of(names, text, 3, ignored, working_folder)
  lost = lost_by(made.studies[0], made.site).map(loss => {
    when = zone.format("%b %-d %T", loss.removal.at)
    "{made.site.tree.nodes[loss.need.step].path} {when} line {loss.removal.line}"
  })

  lost + made.studies[0].dangling.map(link => "{link.fault}")
}

table Rule    | written: Str {
  file        | "run wrf/latest/out at @daily as file"
  linked_file | "run wrf/latest/post/maps/rain at @daily as file"
  inner_link  | "run wrf/latest/post at @daily latest newest"
  second_link | "run newest/maps/rain at @daily delay 1h as file"
  old_folders | "clean store/* at @daily age 2d"
  newest_file | "clean wrf/latest/* at @daily keep 1 by name"
  deep_files  | "clean wrf/latest/**/maps/* at @daily age 2d"
  exact_file  | "clean newest/maps/rain at @daily age 2d"
}

// Builds a site whose `latest` link moves, and returns its rules along with these.
fn moving_site(drawn: [Rule]) -> Text {
  for hour in ["00", "12"] {
    for path in ["wrf/{hour}/out", "wrf/{hour}/rsl", "store/{hour}/rain"] { make_file(path) }
    make_link("wrf/{hour}/post/maps", "/here/store/{hour}")
  }

  make_link("wrf/latest", "12")
  `run wrf/%H at "0 */12 * * *" latest wrf/latest` + drawn.map(rule => "\n{rule.written}").join("")
}

test "a study loses the same, however much else is surveyed" (drawn: [Rule; 3]) {
  text = moving_site(drawn)
  for study in ["wrf/00/out", "store/00/rain"] {
    expect troubles_of([study], text) == troubles_of([study, "."], text)
  }
}

type Scratch = wrf | store | latest | post | maps | out | rain

test "ignoring names adds no loss, and changes no removal" (
  drawn: [Rule; 3],
  scratch: [Scratch; 2],
) {
  compare_ignoring(drawn, scratch)
}

test "what a run makes in place of something that was passed over goes as before" {
  compare_ignoring([:inner_link, :second_link, :newest_file], [:wrf])
}

fn compare_ignoring(drawn: [Rule], scratch: [Scratch]) {
  text = moving_site(drawn)
  ignored = Names.parse(scratch.map(each => "{each.name}"))
  for study in ["wrf", "wrf/latest"] {
    expect Set.of(troubles_of([study], text)).has_all(Set.of(troubles_of([study], text, ignored)))
  }

  today = forecast_of(["."], "", 0).site.tree.nodes.map(node => node.path)
  whole = forecast_of(["."], text, 3).site
  partial = forecast_of(["."], text, 3, ignored).site
  for node in partial.tree.nodes {
    seen = history(partial, node.path)
    expected = history(whole, node.path)

    // What's at a path today may have been passed over, though later things there are seen.
    unsurveyed = if today.has(node.path) and seen.size < expected.size { 1 } else { 0 }
    expect (node.path, seen[..]) == (node.path, expected[unsurveyed..])
  }
}

// Returns each thing that's ever at a path, in order, and its removal.
fn history(site: Site, path: Str) -> List<(tree.Kind, Removal?)> {
  var found = List<(tree.Kind, Removal?)>()
  for id: Id, node in site.tree.nodes {
    if node.path == path { found.push((node.kind, site.removals.get(id))) }
  }

  found
}

// In the timetable, TIME stands for any schedule.
table Layout | timetable: Str                                    | pattern: Str   | is_right: Bool {
  dated      | "gfs/%Y%m%d TIME"                                 | "gfs/20*"      | true
  mistyped   | "gfs/x%Y%m%d TIME"                                | "gfs/20*"      | false
  files      | "gfs/%Y%m%d/t2m TIME as file"                     | "gfs/*/t2m"    | true
  wrong_kind | "gfs/%Y%m%d.nc TIME as file"                      | "gfs/20*/"     | false
  holders    | "gfs/%Y%m%d/t2m TIME as file"                     | "gfs/20*"      | true
  months     | "gfs/%Y%m/%d TIME"                                | "gfs/20*"      | true
  too_high   | "gfs/%Y%m%d TIME"                                 | "*"            | false
  reused     | "wrf/%H TIME"                                     | "wrf/*"        | true
  linked     | "slots/%H TIME"                                   | "wrf/*"        | true
  only_link  | "wrf/%H TIME latest gfs/latest"                   | "gfs/*"        | false
  moving     | "%j/t2m TIME\nrun %j at @daily latest gfs/latest" | "gfs/latest/*" | true
}

type Period = daily | weekly | monthly | yearly
type Few = Int where 0 <= it <= 30

test "a keep rule is doubted just if it's wrong, however few days are played" (
  period: Period,
  days: Few,
) {
  for path in ["gfs/20300107/t2m", "gfs/203001/07/t2m", "wrf/00/out"] { make_file(path) }
  make_link("gfs/latest", "20300107")
  make_link("slots/00", "../wrf/00")
  for layout in Layout.all {
    runs = layout.timetable.replace("TIME", "at @{period.name} delay 4h")
    made = forecast_of([], "run {runs}\nclean {layout.pattern} at @hourly keep 9", days)
    expect (layout, made.doubts.any(doubt => doubt.sign is :no_new_runs))
      == (layout, not layout.is_right)
  }
}

fn make_fog_site() {
  for path in ["gfs/a/work/t2m", "gfs/b/t2m", "..x/notes", ".../notes"] { make_file(path) }
  make_link("fog/t2m", "../gfs/b/t2m")
  make_link("mist/t2m", "../gfs/a/../b/t2m")
  make_link("run", "gfs/b")
}

fn seen_from(working_folder: Str, name: Str) -> List<Text> {
  text = "clean gfs/a at @daily keep 0\nclean gfs/b at '0 0 9 * *' keep 0"
  troubles_of([name], text, Names(), working_folder)
}

table Place    | path: Str {
  root         | "/"
  top          | "/here"
  doomed       | "/here/gfs/a"
  below_doomed | "/here/gfs/a/work"
  study        | "/here/fog"
}

type Ascent = plain | after_dot | before_slashes

test "a study's losses don't depend on the working folder" (place: Place, climb: List<Ascent>) {
  make_fog_site()
  var reached = tree.names_in(place.path), start = ""
  for ascent in climb {
    _ = reached.pop()
    start.add(match ascent {
      :plain => "../"
      :after_dot => "./../"
      :before_slashes => "..//"
    })
  }

  above = "/" + reached.map(name => "{name}/").join("")
  for study in ["fog", "mist", "run/", "gfs/", "gfs/b/t2m/", "gfs/b/../a/../b", "..x", "..."] {
    rest = "/here/{study}".strip_prefix(above) else continue
    expect seen_from(place.path, start + rest) == seen_from("/", "/here/{study}")
  }
}

test "the dots that begin a name only say where the study is" {
  make_fog_site()
  for (name, path) in [(".", "a/work"), ("..", "a"), ("../../.", ""), ("..//../b", "b")] {
    expect seen_from("/here/gfs/a/work", name) == seen_from("/", "/here/gfs/{path}")
  }
}

test "a later .., or one in a link's target, needs the folder that it leaves" {
  make_fog_site()
  expect seen_from("/here/fog", each("../gfs/a/../b/t2m", "../mist")) == [
    "/here/gfs/a Jan 8 00:00:00 line 1",
    "/here/gfs/b Jan 9 00:00:00 line 2",
    "/here/gfs/b/t2m Jan 9 00:00:00 line 2",
  ]
}
