import system { FakeDisk }
import zone { Zone }
import ./disks { make_file, make_folder, make_link }
import ./site { Site }

with Fs, Disk, FileInfo, FileControl = FakeDisk.new()

// Returns the paths below /here that a cleanup with this pattern and these options can remove.
fn candidates(rule: Str) -> Text {
  var survey = Survey(), paths = List<Text>()
  cleanups = rules.parse("clean {rule} at @daily keep 1", "/here", Zone.new_utc()).cleanups
  explore(edit survey, cleanups)
  var site = Site(survey.tree, cleanups)
  _ = site.rematch()
  expect site.unseen.is_empty()
  for node in survey.tree.nodes {
    for _ in site.reach.cleanups_of(node) { paths.push(node.path.trim_prefix("/here/")) }
  }

  paths.sorted().join(" ")
}

test "a cleanup can be limited to one kind" {
  make_file("model/file")
  make_folder("model/folder")
  make_link("model/link", "folder")
  expect candidates("model/*") == "model/file model/folder model/link"
  expect candidates("model/* only files") == "model/file"
  expect candidates("model/* only folders") == "model/folder"
  expect candidates("model/* only links") == "model/link"
}

test "a pattern leads through links as the shell's does, but two stars don't" {
  make_file("disk2/gfs/run")
  make_link("model/gfs", "../disk2/gfs")
  expect candidates(each("model/gfs/*", "model/*/run")) == "disk2/gfs/run"
  expect candidates("model/**") == "model/gfs"
}

test "what's reached in two ways is a candidate once" {
  make_file("model/run/t2m")
  make_link("model/latest", "run")
  make_link("model/loop", "loop")
  expect candidates(each("model/*/t2m", "model/**/**/t2m")) == "model/run/t2m"
}

test "a choice in braces can be empty, or span folders" {
  make_file("gfs/a")
  make_file("gfs/old/b")
  pattern = each(`gfs/{,old}/?`, `gfs/{.,old}/?`, `{gfs,gfs/old}/?`, `gfs/{**,old}/?`)
  expect candidates(pattern) == "gfs/a gfs/old/b"
  expect candidates(`{/here/gfs,../here/gfs/old}/?`) == "gfs/a gfs/old/b"
}

table Piece | written: Str {
  nothing   | ""
  dot       | "."
  folder    | "a"
  deeper    | "a/b"
  star      | "*"
  stars     | "**"
}

test "braces match just what their choices match" (first: Piece, second: Piece) {
  for path in ["x", "b/x", "a/x", "a/a/x", "a/b/x", "a/a/b/x", "a/ab/x"] { make_file(path) }
  (before, after) = (each("./", "a/", "a/a"), each("/x", "b/*", "x"))
  var apart = Set<Text>()
  for piece in [first, second] {
    for path in candidates("{before}{piece.written}{after}").words() { apart.add(path) }
  }

  together = candidates("{before}\{{first.written},{second.written}\}{after}")
  expect together == apart.keys().sorted().join(" ")
}
