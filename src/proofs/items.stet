// How the bytes of a list depend on its items.
part of items

// Neither order nor repeats matter, so items never take more than others that include them.
pub proof fn part_takes_less(part: [Item], whole: [Item]) {
  require every item in part { whole.has(item) }
  claim bytes_of(part) <= bytes_of(whole)

  fewer_files(files_in(part), files_in(whole))
}

proof fn fewer_files(part: [Contents], whole: [Contents]) {
  require part.all_distinct(file => file), every file in part { whole.has(file) }
  claim part.sum(file => file.bytes) <= whole.sum(file => file.bytes)

  if part.last() is some(last) and whole.find(last) is some(at) {
    fewer_files(part[..part.size - 1], whole.without(at))
  }
}

pub proof fn one_more(items: [Item], item: Item) {
  claim bytes_of(items + [item]) == bytes_of(items) + added_by(item, items)
  claim every by: Moment {
    bytes_due(items + [item], by)
      == bytes_due(items, by) + if item.goes <= by { added_by(item, due(items, by)) } else { 0 }
  } by {
    prove due(items + [item], by)
      == if item.goes <= by { due(items, by) + [item] } else { due(items, by) }
  }
}

pub spec fn added_by(item: Item, earlier: [Item]) -> Int {
  if item.file is some(file) and not files_in(earlier).has(file) { file.bytes } else { 0 }
}
