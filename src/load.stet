// All that a plan copies. It takes a study's items only if it can then keep within its limits.
import ./demands { Demand }
import ./items { Item }
import ./sizes { ByteCount }
import ./tree { Contents }

pub type Rate = Int where it >= 1  // bytes a second

// A limit that's none doesn't apply.
pub data Limits { space: ByteCount?, rate: Rate? }

pub data Amount { bytes: i128, files: Size }

// For each limit that falls short, the least that would do.
pub data Shortfall { space: i128?, rate: i128? }

pub type Verdict = saved(adds: Amount) | left(needs: Shortfall)

pub type Load {
  pub readonly limits: Limits,
  pub readonly start: Moment,
  pub readonly items: Set<Item> = Set(),
  deadlines: Map<Contents, Moment> = Map(),  // when the first of each file's names goes
  demands: List<Demand> = [],
  bytes: i128 = 0,
}

pub fn Load.new(limits: Limits, start: Moment) -> Load { Load { limits, start } }

pub fn Load.amount(self) -> Amount { Amount { bytes: @bytes, files: @deadlines.size } }

// Returns when copying ends, if there's a rate.
pub fn Load.end(self) -> Moment? { @start + demands.time_to_copy(@bytes, try @limits.rate) }

// Takes all of these items, or none. Each goes after the start.
pub fn Load.offer(edit self, offered: [Item]) -> Verdict {
  growth = @growth(offered)
  bytes = @bytes + growth.bytes
  all_demands = demands.combined(@demands + growth.demands)
  needs = Shortfall {
    space: beyond(@limits.space, bytes),
    rate: beyond(@limits.rate, demands.least_rate(all_demands, @start)),
  }

  if needs.space is not none or needs.rate is not none { return :left(needs) }

  earlier_files = @deadlines.size
  @items.extend(offered)
  for file, deadline in growth.deadlines { @deadlines[file] = deadline }
  @demands = all_demands
  @bytes = bytes
  :saved(Amount { bytes: growth.bytes, files: @deadlines.size - earlier_files })
}

fn beyond(limit: Int?, needed: i128) -> i128? {
  if needed > try limit { needed } else { none }
}

// How a load would change if it took some items.
type Growth {
  deadlines: Map<Contents, Moment> = Map(),  // those that are new, or sooner
  demands: List<Demand> = [],
  bytes: i128 = 0,
}

fn Load.growth(self, offered: [Item]) -> Growth {
  var growth = Growth {}
  for item in offered {
    file = item.file else continue
    match growth.deadlines.get(file) else @deadlines.get(file) {
      none => growth.bytes += file.bytes
      some(former) if former <= item.goes => continue
      some(former) => growth.demands.push(Demand { by: former, bytes: -i128(file.bytes) })
    }

    growth.demands.push(Demand { by: item.goes, bytes: file.bytes })
    growth.deadlines[file] = item.goes
  }

  growth
}
