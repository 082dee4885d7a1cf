import glob
import system { FakeDisk }
import zone { Zone }
import ./disks { make_file, make_folder, make_link }
import ./site { Site }

with Fs, Disk, FileInfo, FileControl = FakeDisk.new()

// Returns the site as a cleanup with this pattern and these options first finds it.
fn site_for(rule: Str) -> Site {
  var survey = Survey()
  cleanups = rules.parse("clean {rule} at @daily keep 1", "/here", Zone.new_utc()).cleanups
  explore(edit survey, cleanups)
  var site = Site(survey.tree, cleanups)
  _ = site.rematch()
  expect site.unseen.is_empty()
  site
}

// Returns the paths below /here that the cleanup can remove.
fn candidates(rule: Str) -> Text {
  site = site_for(rule)
  var paths = List<Text>()
  for node in site.tree.nodes {
    for _ in site.reach.matches_of(node) { paths.push(node.path.trim_prefix("/here/")) }
  }

  paths.sorted().join(" ")
}

test "a cleanup can be limited to one kind" {
  make_file("model/file")
  make_folder("model/folder")
  make_link("model/link", "folder")
  expect candidates("model/*") == "model/file model/folder model/link"
  expect candidates("model/* only files") == "model/file"
  expect candidates("model/* only folders") == "model/folder"
  expect candidates("model/* only links") == "model/link"
}

test "a pattern leads through links as the shell's does, but two stars don't" {
  make_file("disk2/gfs/run")
  make_link("model/gfs", "../disk2/gfs")
  expect candidates(each("model/gfs/*", "model/*/run")) == "disk2/gfs/run"
  expect candidates("model/**") == "model/gfs"
}

test "what's reached in two ways is a candidate once" {
  make_file("model/run/t2m")
  make_link("model/latest", "run")
  make_link("model/loop", "loop")
  expect candidates(each("model/*/t2m", "model/**/**/t2m")) == "model/run/t2m"
}

test "a choice in braces can be empty, or span folders" {
  make_file("gfs/a")
  make_file("gfs/old/b")
  pattern = each(`gfs/{,old}/?`, `gfs/{.,old}/?`, `{gfs,gfs/old}/?`, `gfs/{**,old}/?`)
  expect candidates(pattern) == "gfs/a gfs/old/b"
  expect candidates(`{/here/gfs,../here/gfs/old}/?`) == "gfs/a gfs/old/b"
}

table Piece | written: Str {
  nothing   | ""
  dot       | "."
  folder    | "a"
  deeper    | "a/b"
  star      | "*"
  stars     | "**"
}

test "braces match just what their choices match" (first: Piece, second: Piece) {
  for path in ["x", "b/x", "a/x", "a/a/x", "a/b/x", "a/a/b/x", "a/ab/x"] { make_file(path) }
  (before, after) = (each("./", "a/", "a/a"), each("/x", "b/*", "x"))
  var apart = Set<Text>()
  for piece in [first, second] {
    for path in candidates("{before}{piece.written}{after}").words() { apart.add(path) }
  }

  together = candidates("{before}\{{first.written},{second.written}\}{after}")
  expect together == apart.keys().sorted().join(" ")
}

table Way     | written: Str {
  real        | "m/d"
  early_link  | "a/d"
  late_link   | "z/d"
  two_links   | "a/c"
  either_link | "[az]/d"
  any_way     | "*/*"
  any_depth   | "**"
}

table Leaf  | written: Str {
  exact     | "1"
  one       | "2*"
  two       | "[13]"
  all_three | "[1-3]"
}

type Choices = List<(Way, Leaf)> where it.size >= 2

test "a match is ranked by the best of the paths to it that a choice matches" (drawn: Choices) {
  names = ["1", "2", "3"]
  for name in names { make_file("m/d/{name}") }
  for (link, target) in [("a", "m"), ("z", "m"), ("m/c", "d")] { make_link(link, target) }
  links_by_way = [("m/d", 0), ("a/d", 1), ("z/d", 1), ("m/c", 1), ("a/c", 2), ("z/c", 2)]
  choices = drawn.map(((way, leaf)) => "{way.written}/{leaf.written}")
  var expected = List<Text>()
  for name in names {
    var spellings = List<(Int, Int, Text)>()
    for order, choice in choices {
      for (way, links) in links_by_way {
        if links > 0 and choice.starts_with("**") { continue }
        if glob.fnmatch(choice, "{way}/{name}", glob.Options { is_path: true }) {
          spellings.push((links, order, "/here/{way}/{name}"))
        }
      }
    }

    if spellings.min() is some(best) { expected.push(best.2) }
  }

  site = site_for("\{{choices.join(",")}\} by name")
  ranked = site.tree.nodes.flat_map(node => site.reach.matches_of(node))
  expect ranked.map(found => found.path).sorted() == expected.sorted()
}
