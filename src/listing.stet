// Writes a plan's list for another program to copy.
import system
import ./demands { can_copy }
import ./forecast { Request }
import ./losses { Loss, bytes_of }
import ./load { Load }
import ./tree { Tree }

// Returns each path, and a zero byte after it.
pub fn encode(load: Load, tree: Tree, request: Request) -> List<u8> {
  in_order(load, tree, request).flat_map(loss => printed_bytes(loss, tree, request) + [0])
}

fn in_order(load: Load, tree: Tree, request: Request) -> List<Loss> {
  claim is_permutation(result, load.losses.values())
  claim result.all_distinct(loss => loss.need.step)

  // The list fits, and if it's copied from the top, nothing goes before its copy ends.
  claim if load.limits.space is some(space) { bytes_of(result) <= space }
  claim if load.limits.rate is some(rate) {
    every index, loss in result {
      can_copy(bytes_of(result[..index + 1]), load.start, loss.removal.at, rate)
    }
  }

  var list = load.losses.values()
  list.sort_by(loss => (loss.removal.at, printed_bytes(loss, tree, request)))
  proof losses.part_takes_less(list, load.taken)
  prove every index, loss in list {
    bytes_of(list[..index + 1]) <= losses.bytes_due(load.taken, loss.removal.at)
  } by {
    losses.part_takes_less(list[..index + 1], losses.due(load.taken, loss.removal.at))
  }

  list
}

// A Text holds invalid UTF-8 as escapes, which don't sort as the bytes that they stand for do.
fn printed_bytes(loss: Loss, tree: Tree, request: Request) -> List<u8> {
  system.raw_name_bytes(request.short(tree.nodes[loss.need.step].path))
}
