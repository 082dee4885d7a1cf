import system { FakeDisk }
import ./disks { at, make_file, make_link, set_modified }

with Fs, Disk, FileInfo, FileControl = FakeDisk.new()

fn Survey.here(edit self) -> Id {
  :found(id) = @look(@tree.root(), "here") else panic("the fake disk has /here")
  id
}

test "a link is seen as itself, with its own time" {
  make_file("data", 5)
  make_link("link", "./data")
  set_modified("link", "2020-02-03 04:05")
  var survey = Survey()
  [data, link] = survey.list(survey.here()) else panic("expected two names")
  expect survey.tree.nodes[data].kind is :file(contents) and contents.bytes == 5
  expect survey.tree.nodes[link].path == "/here/link"
  expect survey.tree.nodes[link].kind == :link("./data")
  expect survey.tree.nodes[link].modified == tree.stamp_at(at("2020-02-03 04:05"))
}

test "a name is one node, whether it's looked up or listed" {
  make_file("a")
  make_file("b")
  var survey = Survey()
  here = survey.here()
  b = survey.look(here, "b")
  listed = survey.list(here)
  expect listed.map(id => "{survey.tree.nodes[id].name()}") == ["a", "b"]
  expect b == :found(listed[1])
}

test "what can't be read is a gap, and what's missing isn't" {
  make_file("locked/file")
  file_details.chmod("locked", 0)
  var survey = Survey()
  here = survey.here()
  expect survey.look(here, "nothing") == :missing and survey.gaps.is_empty()

  :found(locked) = survey.look(here, "locked") else panic("the folder itself can be seen")
  expect survey.list(locked).is_empty()
  expect survey.look(locked, "file") == :unreadable
  expect survey.gaps.keys() == ["/here/locked", "/here/locked/file"]
}
