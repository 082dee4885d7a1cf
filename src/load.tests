import ./tree { Inode, Tree }

type Small = Int where 1 <= it <= 6
type Few = List<(Small?, Small)> where it.size <= 5

// Each pair is a file's number, or none for a folder, and the second at which that name goes.
fn items_of(drawn: Few) -> List<Item> {
  drawn.map(((number, second)) => Item {
    id: Tree(0).root(),
    goes: Moment.from_seconds(second),
    file: number.map(n => Contents {
      inode: Inode { device: 1, number: n },
      bytes: u64(n / 2 * 3),
    }),
  })
}

// Goes down the list one thing at a time, and returns what was copied if all of it was in time.
fn copy_all(list: [Item], rate: i128) -> Amount? {
  var copied = List<Contents>(), bytes = i128(0)
  for item in list.sorted_by(item => item.goes) {
    if item.file is some(file) and not copied.has(file) {
      copied.push(file)
      bytes += file.bytes
    }

    if bytes > rate * item.goes.seconds() { return none }
  }

  Amount { bytes, files: copied.size }
}

test "a load agrees with copying down the list" (offers: List<Few>, room: Small?, rate: Small?) {
  space = room.map(n => n * 4)
  var load = Load(Limits { space: space.map(n => ByteCount(n)), rate }, Moment.epoch())
  var list = List<Item>(), had = Amount { bytes: 0, files: 0 }
  for offer in offers {
    wanted = list + items_of(offer)
    var least = 1
    while copy_all(wanted, least) is none { least += 1 }
    amount = copy_all(wanted, least) else panic("it's fast enough")
    needs = Shortfall {
      space: if space is some(limit) and limit < amount.bytes { amount.bytes } else { none },
      rate: if rate is some(limit) and limit < least { i128(least) } else { none },
    }

    verdict = load.offer(items_of(offer))
    if needs.space is none and needs.rate is none {
      adds = Amount { bytes: amount.bytes - had.bytes, files: amount.files - had.files }
      expect verdict == :saved(adds)
      list = wanted
      had = amount
    } else {
      expect verdict == :left(needs)
    }

    expect load.items == Set.of(list) and load.amount() == had
  }
}
