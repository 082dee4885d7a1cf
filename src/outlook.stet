// What the removals mean for one study: when it breaks, and what would save it.
import ./site { Removal }
import ./studies { Need, Study }
import ./tree { Contents, Id, Tree }

pub data Loss { need: Need, removal: Removal }

// `unknown` means that no break was found, but that the survey couldn't see everything.
pub type Fate = already_broken | breaks(Loss) | unknown | safe

pub fn fate(study: Study, removals: Map<Id, Removal>, has_gaps: Bool) -> Fate {
  // A study is safe just when all was seen, nothing dangles, and nothing that it needs goes.
  claim (result is :safe)
    == (not has_gaps and study.dangling.is_empty() and not loses_anything(study, removals))
  claim (result is :already_broken) == not study.dangling.is_empty()
  claim (result is :breaks(_)) == (study.dangling.is_empty() and loses_anything(study, removals))

  // It breaks when one of its steps is removed, and none is removed sooner.
  claim if result is :breaks(first) {
    study.needs.has(first.need) and removals.get(first.need.step) == first.removal
  }

  claim if result is :breaks(first) {
    every need in study.needs {
      if removals.get(need.step) is some(removal) { first.removal.at <= removal.at }
    }
  }

  if not study.dangling.is_empty() { return :already_broken }
  if first_loss(study, removals) is some(first) { return :breaks(first) }

  if has_gaps { :unknown } else { :safe }
}

pub spec fn loses_anything(study: Study, removals: Map<Id, Removal>) -> Bool {
  any need in study.needs { removals.has(need.step) }
}

pub fn first_loss(study: Study, removals: Map<Id, Removal>) -> Loss? {
  losses(study, removals).min_by(loss => loss.removal.at)
}

pub fn losses(study: Study, removals: Map<Id, Removal>) -> List<Loss> {
  study.needs.filter_map(need => Loss { need, removal: try removals.get(need.step) })
}

// The files to preserve. Hard links to one file have the same Contents, and so count once.
pub type Rescue { pub readonly files: Set<Contents> = Set(), pub readonly bytes: i128 = 0 }
  claim @bytes == @files.keys().sum(file => file.bytes)

pub fn Rescue.new() -> Rescue { Rescue {} }

// Adds the files that this study would lose.
pub fn Rescue.cover(edit self, study: Study, tree: Tree, removals: Map<Id, Removal>) {
  // No file that the study would lose is left out.
  claim every need in study.needs {
    if lost_file(need, tree, removals) is some(file) { @files.has(file) }
  }

  // Nothing else is added, and nothing is dropped.
  claim every file in @files {
    (old @files).has(file) or any need in study.needs { lost_file(need, tree, removals) == file }
  }

  claim @files.has_all(old @files)

  for need in study.needs {
    if removals.has(need.step) and tree.nodes[need.step].kind is :file(file) and @files.add(file) {
      @bytes += file.bytes
    }
  }
}

spec fn lost_file(need: Need, tree: Tree, removals: Map<Id, Removal>) -> Contents? {
  node = try tree.nodes.get(Int(need.step))
  if removals.has(need.step) and node.kind is :file(file) { file } else { none }
}
