import system { FakeDisk }
import ./disks { make_file, make_link }

with Fs, Disk, FileInfo, FileControl = FakeDisk.new()

// Returns what the folder "study" needs below /here, sorted.
fn needs(patterns: [Text] = []) -> Text {
  ignored = Names.parse(patterns)
  var survey = Survey()
  study = trace_study(edit survey, "study", "/here/study", ignored)
  paths = study.needs[1..].map(need => "{survey.tree.nodes[need.step].path.trim_prefix("/here/")}")
  paths.sorted().join(" ")
}

test "a study needs its own files and each step of its links, and nothing beside them" {
  make_file("run/t2m")
  make_file("run/wind")
  make_link("latest", "run")
  make_file("study/notes")
  make_link("study/maps/t2m", "../../latest/t2m")
  expect needs() == "latest run run/t2m study study/maps study/maps/t2m study/notes"
}

test "a link to a folder needs all that's in it, and where its links lead" {
  make_file("grid")
  make_file("run/surface/t2m")
  make_link("run/grid", "../grid")
  make_link("study/run", "../run")
  expect needs() == "grid run run/grid run/surface run/surface/t2m study study/run"
}

test "a folder that's passed through first is still entered when a link ends there" {
  make_file("run/t2m")
  make_file("run/wind")
  make_link("study/a", "../run/t2m")
  make_link("study/b", "../run")
  expect needs() == "run run/t2m run/wind study study/a study/b"
}

test "folders that link to each other are each entered once" {
  make_link("study/other", "../other")
  make_link("other/back", "../study")
  expect needs() == "other other/back study study/other"
}

test "a link that dangles deep down is blamed on the study's own link" {
  make_link("run/grid", "../gone")
  make_link("study/run", "../run")
  var survey = Survey()
  [dangling] =
    trace_study(edit survey, "study", "/here/study", Names()).dangling else panic("expected one")
  expect dangling.fault == :missing("/here/gone")
  expect dangling.through is some(link) and survey.tree.nodes[link].path == "/here/study/run"
}

test "an ignored file, folder or link is passed over, in a study or in its run" {
  for path in ["grid", "run/t2m", "run/t2m.idx", "run/scratch/plot", "study/scratch/plot"] {
    make_file(path)
  }

  make_link("run/grid.idx", "../grid")
  make_link("study/scratch/grid", "../../grid")
  make_link("study/run", "../run")
  expect needs(["*.idx", "scratch"]) == "run run/t2m study study/run"
}

test "an ignored file isn't needed by a link of another name, and nor is an ignored link to it" {
  make_file("run/t2m.idx")
  make_link("latest.idx", "run/t2m.idx")
  make_link("study/index", "../latest.idx")
  expect needs(["*.idx"]) == "run study study/index"
}

test "an ignored link is needed if other data is reached through it" {
  make_file("run/t2m")
  make_link("study/scratch", "../run")
  make_link("study/t2m", each("scratch/t2m", "scratch"))
  expect needs(["scratch"]) == "run run/t2m study study/scratch study/t2m"
}

test "an ignored folder on the way is needed only if nothing in it stands for it" {
  make_file("run/t2m")
  make_file("run/scratch/plot")
  (target, needed) = each(
    ("scratch", "run/scratch/plot"),
    ("scratch/plot", "run/scratch/plot"),
    ("scratch/../t2m", "run/scratch run/t2m"),
  )
  make_link("study/data", "../run/{target}")
  expect needs(["scratch"]) == "run {needed} study study/data"
}

test "a study with an ignored name still needs what's in it" {
  make_file("study/notes")
  expect needs(["study"]) == "study/notes"
}
