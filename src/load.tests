import ./site { Removal }
import ./studies { Need }
import ./tree { Inode, Tree }

type Small = Int where 1 <= it <= 6
type Few = List<(Small?, Small)> where it.size <= 5

// Each pair is a file's number, or none for a folder, and the second at which that name goes.
fn losses_of(drawn: Few) -> List<Loss> {
  drawn.map(((number, second)) => Loss {
    need: Need { step: step_numbered((number else 0) * 6 + second), through: none },
    removal: Removal { at: Moment.from_seconds(second), line: 1 },
    file: number.map(n => Contents {
      inode: Inode { device: 1, number: n },
      bytes: u64(n / 2 * 3),
    }),
  })
}

fn step_numbered(number: Int) -> Id {
  var tree = Tree(0)
  for name in 0..number { _ = tree.add(tree.root(), "{name}", :folder, 0) }
  Id.at(tree.nodes, number)
}

// Goes down the list one thing at a time, and returns what was copied if all of it was in time.
fn copy_all(list: [Loss], rate: i128) -> losses.Amount? {
  var copied = List<Contents>(), bytes = i128(0)
  for loss in list.sorted_by(loss => loss.removal.at) {
    if loss.file is some(file) and not copied.has(file) {
      copied.push(file)
      bytes += file.bytes
    }

    if bytes > rate * loss.removal.at.seconds() { return none }
  }

  losses.Amount { bytes, files: copied.size }
}

test "a load agrees with copying down the list" (offers: List<Few>, room: Small?, rate: Small?) {
  space = room.map(n => n * 4)
  var load = Load(Limits { space: space.map(n => ByteCount(n)), rate }, Moment.epoch())
  var list = List<Loss>(), had = losses.Amount { bytes: 0, files: 0 }
  for offer in offers {
    wanted = list + losses_of(offer)
    var least = 1
    while copy_all(wanted, least) is none { least += 1 }
    amount = copy_all(wanted, least) else panic("it's fast enough")
    needs = Shortfall {
      space: if space is some(limit) and limit < amount.bytes { amount.bytes } else { none },
      rate: if rate is some(limit) and limit < least { i128(least) } else { none },
    }

    verdict = load.offer(losses_of(offer))
    if needs.space is none and needs.rate is none {
      adds = losses.Amount { bytes: amount.bytes - had.bytes, files: amount.files - had.files }
      expect verdict == :saved(adds)
      list = wanted
      had = amount
    } else {
      expect verdict == :left(needs)
    }

    expect load.losses.values() == Set.of(list).keys() and load.amount() == had
  }
}

test "a step that two studies reach by different links is copied once" {
  [direct] = losses_of([(some(2), 1)]) else panic("expected one")
  linked = Loss { ..direct, need: Need { ..direct.need, through: step_numbered(1) } }
  var load = Load(Limits { space: none, rate: none }, Moment.epoch())
  for loss in [direct, linked] { expect load.offer([loss]) is :saved(_) }
  expect load.losses.keys() == [direct.need.step]
}
