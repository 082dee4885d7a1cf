// Writes a plan's list for another program to copy.
import system
import ./demands { can_copy }
import ./forecast { Request }
import ./items { Item, bytes_of }
import ./load { Load }
import ./tree { Tree }

// Returns each path, and a zero byte after it.
pub fn encode(load: Load, tree: Tree, request: Request) -> List<u8> {
  in_order(load, tree, request).flat_map(item => printed_bytes(item, tree, request) + [0])
}

fn in_order(load: Load, tree: Tree, request: Request) -> List<Item> {
  claim is_permutation(result, load.items.keys())

  // The list fits, and if it's copied from the top, nothing goes before its copy ends.
  claim if load.limits.space is some(space) { bytes_of(result) <= space }
  claim if load.limits.rate is some(rate) {
    every index, item in result {
      can_copy(bytes_of(result[..index + 1]), load.start, item.goes, rate)
    }
  }

  var list = load.items.keys()
  list.sort_by(item => (item.goes, printed_bytes(item, tree, request)))
  proof items.part_takes_less(list, load.taken)
  prove every index, item in list {
    bytes_of(list[..index + 1]) <= items.bytes_due(load.taken, item.goes)
  } by {
    items.part_takes_less(list[..index + 1], items.due(load.taken, item.goes))
  }

  list
}

// A Text holds invalid UTF-8 as escapes, which don't sort as the bytes that they stand for do.
fn printed_bytes(item: Item, tree: Tree, request: Request) -> List<u8> {
  system.raw_name_bytes(request.short(tree.nodes[item.id].path))
}
