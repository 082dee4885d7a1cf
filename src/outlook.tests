import ./disks { at }
import ./site { Removal }
import ./studies { Dangling }
import ./tree { Id, Tree }

// A study of files in the root folder.
type Sample { site: Site, study: Study }

fn Sample.new() -> Sample {
  Sample { site: Site(Tree(0), []), study: Study { name: "storm" } }
}

fn Sample.add(edit self, inode: Int, bytes: u64, removed: Str?) -> Id {
  kind = tree.Kind.file(Contents { inode: tree.Inode { device: 1, number: inode }, bytes })
  step = @site.add(@site.tree.root(), "{@site.tree.nodes.size}", kind, 0)
  @study.needs.push(Need { step, through: none })
  if removed is some(when) { @site.remove(step, Removal { at: at(when), line: 1 }) }
  step
}

test "a study breaks at its earliest loss, wherever that is among its needs" {
  var sample = Sample()
  _ = sample.add(1, 1, "2027-01-20 00:00")
  earliest = sample.add(2, 1, "2027-01-09 00:00")
  _ = sample.add(3, 1, "2027-01-09 00:00")
  _ = sample.add(4, 1, none)
  expect fate(sample.study, sample.site, each(false, true)) is :breaks(first)
    and first.need.step == earliest

  sample.study.dangling.push(Dangling { fault: :too_many_links, through: none })
  expect fate(sample.study, sample.site, false) == :already_broken
}

test "a study that loses nothing is safe only if the survey saw everything" {
  var sample = Sample()
  if each(false, true) { _ = sample.add(1, 1, none) }
  expect fate(sample.study, sample.site, has_gaps: false) == :safe
  expect fate(sample.study, sample.site, has_gaps: true) == :unknown
}

test "each lost file counts once, however large it is and however many names it has" {
  var sample = Sample(), lost = LostFiles()
  _ = sample.add(1, 1 << 63, "2027-01-09 00:00")
  _ = sample.add(1, 1 << 63, "2027-01-10 00:00")
  _ = sample.add(2, 1 << 63, "2027-01-20 00:00")
  _ = sample.add(3, 7, none)
  for _ in 0..2 { lost.cover(sample.study, sample.site) }
  expect lost.amount() == Amount { bytes: 1 << 64, files: 2 }
}
