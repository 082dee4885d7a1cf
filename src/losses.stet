// What a study loses. The calendar shows it, and a rescue plan copies it.
part proofs/losses

import ./site { Removal, Site }
import ./studies { Need, Study }
import ./tree { Contents, Kind }

// A file, folder or link that's needed, and its removal. Only a file has bytes to count.
pub data Loss { need: Need, removal: Removal, file: Contents? }

pub data Amount { bytes: i128, files: Size }

pub fn lost_by(study: Study, site: Site) -> List<Loss> {
  claim result == expected(study, site)

  study.needs.filter_map(need => {
    removal = try site.removals.get(need.step)
    Loss { need, removal, file: contents_of(site.tree.nodes[need.step].kind) }
  })
}

fn contents_of(kind: Kind) -> Contents? {
  if kind is :file(contents) { contents } else { none }
}

// The losses as the claims know them.
pub spec fn expected(study: Study, site: Site) -> [Loss] {
  study.needs.filter_map(need => loss_for(need, site))
}

spec fn loss_for(need: Need, site: Site) -> Loss? {
  removal = try site.removals.get(need.step)
  file = if site.tree.nodes.get(Int(need.step))?.kind is some(:file(contents)) {
    some(contents)
  } else {
    none
  }

  Loss { need, removal, file }
}

// Going down a list, a file counts only at its first name.
pub spec fn files_in(losses: [Loss]) -> [Contents] {
  claim result.all_distinct(file => file)
  claim every file: Contents {
    result.has(file) == any loss in losses { loss.file == file }
  }

  last = losses.last() else return []
  earlier = files_in(losses[..losses.size - 1])
  if last.file is some(file) and not earlier.has(file) { earlier + [file] } else { earlier }
}

pub spec fn bytes_of(losses: [Loss]) -> Int { files_in(losses).sum(file => file.bytes) }

pub spec fn due(losses: [Loss], by: Moment) -> [Loss] {
  losses.filter(loss => loss.removal.at <= by)
}

pub spec fn bytes_due(losses: [Loss], by: Moment) -> Int { bytes_of(due(losses, by)) }
