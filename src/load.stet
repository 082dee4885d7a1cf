// All that a plan copies. It takes a study's items only if it can then keep within its limits.
import ./items { Item }
import ./sizes { ByteCount }
import ./tree { Contents }

// A limit that's none doesn't apply.
pub data Limits { space: ByteCount? }

pub data Amount { bytes: i128, files: Size }

// For each limit that falls short, the least that would do.
pub data Shortfall { space: i128? }

pub type Verdict = saved(adds: Amount) | left(needs: Shortfall)

pub type Load {
  pub readonly limits: Limits,
  pub readonly items: Set<Item> = Set(),
  files: Set<Contents> = Set(),
  bytes: i128 = 0,
}

pub fn Load.new(limits: Limits) -> Load { Load { limits } }

pub fn Load.amount(self) -> Amount { Amount { bytes: @bytes, files: @files.size } }

// Takes all of these items, or none.
pub fn Load.offer(edit self, offered: [Item]) -> Verdict {
  growth = @growth(offered)
  bytes = @bytes + growth.bytes
  if @limits.space is some(space) and bytes > space { return :left(Shortfall { space: bytes }) }

  @items.extend(offered)
  @files.add_all(growth.files)
  @bytes = bytes
  :saved(Amount { bytes: growth.bytes, files: growth.files.size })
}

// How a load would change if it took some items.
type Growth { files: Set<Contents> = Set(), bytes: i128 = 0 }

fn Load.growth(self, offered: [Item]) -> Growth {
  var growth = Growth {}
  for item in offered {
    file = item.file else continue
    if not @files.has(file) and growth.files.add(file) { growth.bytes += file.bytes }
  }

  growth
}
