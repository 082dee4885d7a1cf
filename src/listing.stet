// Writes a plan's list for another program to copy.
import system
import ./forecast { Request }
import ./items { Item }
import ./load { Load }
import ./tree { Tree }

// Returns each path, and a zero byte after it.
pub fn encode(load: Load, tree: Tree, request: Request) -> List<u8> {
  in_order(load, tree, request).flat_map(item => path_of(item, tree, request) + [0])
}

fn in_order(load: Load, tree: Tree, request: Request) -> List<Item> {
  var list = load.items.keys()
  list.sort_by(item => (item.goes, path_of(item, tree, request)))
  list
}

// A Text holds invalid UTF-8 as escapes, which don't sort as the bytes that they stand for do.
fn path_of(item: Item, tree: Tree, request: Request) -> List<u8> {
  system.raw_name_bytes(request.short(tree.nodes[item.id].path))
}
