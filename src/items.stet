// What has to be copied to save a study.
part proofs/items

import ./site { Site }
import ./studies { Study }
import ./tree { Contents, Id, Kind }

// A file, folder or link, and when it goes. Only a file takes space or time.
pub data Item { id: Id, goes: Moment, file: Contents? }

pub fn lost_by(study: Study, site: Site) -> List<Item> {
  claim result == losses(study, site)

  study.needs.filter_map(need => {
    removal = try site.removals.get(need.step)
    Item { id: need.step, goes: removal.at, file: contents_of(site.tree.nodes[need.step].kind) }
  })
}

fn contents_of(kind: Kind) -> Contents? {
  if kind is :file(contents) { contents } else { none }
}

pub spec fn losses(study: Study, site: Site) -> [Item] {
  study.needs.filter_map(need => item_for(need.step, site))
}

spec fn item_for(id: Id, site: Site) -> Item? {
  removal = try site.removals.get(id)
  file = if site.tree.nodes.get(Int(id))?.kind is some(:file(contents)) {
    some(contents)
  } else {
    none
  }

  Item { id, goes: removal.at, file }
}

// Going down a list, a file counts only at its first name.
pub spec fn files_in(items: [Item]) -> [Contents] {
  claim result.all_distinct(file => file)
  claim every file: Contents {
    result.has(file) == any item in items { item.file == file }
  }

  last = items.last() else return []
  earlier = files_in(items[..items.size - 1])
  if last.file is some(file) and not earlier.has(file) { earlier + [file] } else { earlier }
}

pub spec fn bytes_of(items: [Item]) -> Int { files_in(items).sum(file => file.bytes) }

pub spec fn due(items: [Item], by: Moment) -> [Item] { items.filter(item => item.goes <= by) }

pub spec fn bytes_due(items: [Item], by: Moment) -> Int { bytes_of(due(items, by)) }
