import system { FakeDisk }
import ./disks { make_file, make_folder, make_link }

with Fs, Disk, FileInfo, FileControl = FakeDisk.new()

// Returns the steps below /here, and the fault if there is one.
fn steps_of(path: Str) -> (Text, Fault?) {
  var survey = Survey()
  chain = follow(edit survey, survey.tree.root(), "/here/{path}")
  steps = chain.steps[1..].map(id => "{survey.tree.nodes[id].path.trim_prefix("/here/")}")
  (steps.join(" "), if chain.end is :dangling(fault) { fault } else { none })
}

test "every folder and link on the way is a step" {
  make_file("model/run/t2m")
  make_link("model/latest", "run")
  make_link("product", "/here/model/latest/t2m")
  expect steps_of("product") == ("product /here model model/latest model/run model/run/t2m", none)
}

test "two dots go up from where a link really leads" {
  make_folder("model/run")
  make_file("model/grid")
  make_file("grid")
  make_link("latest", "model/run")
  expect steps_of("latest/../grid") == ("latest model model/run model/grid", none)
  expect steps_of("gone/../grid") == ("", :missing("/here/gone"))
  expect steps_of("../../here/.//grid") == ("/here grid", none)
}

test "nothing can follow a file, not even a slash" {
  make_file("file")
  make_link("link", each("file/", "file/.", "file/..", "file/x"))
  expect steps_of("link") == ("link file", :not_folder("/here/file"))
}

test "forty links work, and forty-one or a loop don't" {
  make_file("0")
  for n in 1..=41 { make_link("{n}", "{n - 1}") }
  make_link("loop", "loop")
  expect steps_of("40").1 is none
  expect steps_of("41").1 == :too_many_links
  expect steps_of("loop").1 == :too_many_links
}
