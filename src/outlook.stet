// What the removals mean for one study: when it breaks, and the bytes to preserve.
import ./losses { Amount, Loss, lost_by }
import ./site { Site }
import ./studies { Need, Study }
import ./tree { Contents }

// `unknown` means that no break was found, but that the survey couldn't see everything.
pub type Fate = already_broken | breaks(Loss) | unknown | safe

pub fn fate(study: Study, site: Site, has_gaps: Bool) -> Fate {
  // A study is safe just when all was seen, nothing dangles, and nothing that it needs goes.
  claim (result is :safe)
    == (not has_gaps and study.dangling.is_empty() and not loses_anything(study, site))
  claim (result is :already_broken) == not study.dangling.is_empty()
  claim (result is :breaks(_)) == (study.dangling.is_empty() and loses_anything(study, site))

  // It breaks when one of its steps is removed, and none is removed sooner.
  claim if result is :breaks(first) {
    study.needs.has(first.need) and site.removals.get(first.need.step) == first.removal
  }

  claim if result is :breaks(first) {
    every need in study.needs {
      if site.removals.get(need.step) is some(removal) { first.removal.at <= removal.at }
    }
  }

  if not study.dangling.is_empty() { return :already_broken }
  if first_loss(study, site) is some(first) { return :breaks(first) }

  if has_gaps { :unknown } else { :safe }
}

pub spec fn loses_anything(study: Study, site: Site) -> Bool {
  any need in study.needs { site.removals.has(need.step) }
}

pub fn first_loss(study: Study, site: Site) -> Loss? {
  lost_by(study, site).min_by(loss => loss.removal.at)
}

// The files to preserve. Hard links to one file have the same Contents, and so count once.
pub type LostFiles { pub readonly files: Set<Contents> = Set(), pub readonly bytes: i128 = 0 }
  claim @bytes == @files.keys().sum(file => file.bytes)

pub fn LostFiles.new() -> LostFiles { LostFiles {} }

pub fn LostFiles.amount(self) -> Amount { Amount { bytes: @bytes, files: @files.size } }

// Adds the files that this study would lose.
pub fn LostFiles.cover(edit self, study: Study, site: Site) {
  // No file that the study would lose is left out.
  claim every need in study.needs {
    if lost_file(need, site) is some(file) { @files.has(file) }
  }

  // Nothing else is added, and nothing is dropped.
  claim every file in @files {
    (old @files).has(file) or any need in study.needs { lost_file(need, site) == file }
  }

  claim @files.has_all(old @files)

  lost = lost_by(study, site)
  prove every need in study.needs {
    if lost_file(need, site) is some(file) {
      any loss in lost { loss.file == file }
    }
  }

  for done, loss in lost {
    invariant every earlier in lost[..done] {
      if earlier.file is some(file) { @files.has(file) }
    }

    if loss.file is some(file) and @files.add(file) { @bytes += file.bytes }
  }
}

spec fn lost_file(need: Need, site: Site) -> Contents? {
  node = try site.tree.nodes.get(Int(need.step))
  if site.removals.has(need.step) and node.kind is :file(file) { file } else { none }
}
