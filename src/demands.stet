// Works out how fast copying has to be, if it always takes first what's due first.

// Bytes that have to be copied by a moment. Negative ones cancel bytes that are now due sooner.
pub data Demand { by: Moment, bytes: i128 }

// Returns one demand for each moment, in order of time.
pub fn combined(take demands: List<Demand>) -> List<Demand> {
  demands.sort_by_int(demand => demand.by.micros())
  var totals = List<Demand>()
  for demand in demands {
    if totals.last()?.by == demand.by {
      totals[totals.size - 1].bytes += demand.bytes
    } else {
      totals.push(demand)
    }
  }

  totals
}

// Returns the fewest bytes a second that meet all of these demands, which have been combined.
pub fn least_rate(demands: [Demand], start: Moment) -> i128 {
  require every demand in demands { demand.by > start }

  var due = i128(0), rate = i128(0)
  for demand in demands {
    due += demand.bytes
    rate = max(rate, divide_up(due * 1_000_000, (demand.by - start).micros()))
  }

  rate
}

pub fn time_to_copy(bytes: i128, rate: Int) -> Duration {
  Int(divide_up(bytes * 1_000_000, rate)) * 1us
}

fn divide_up(amount: i128, divisor: Int) -> i128 {
  require divisor > 0

  (amount + divisor - 1).floor_div(divisor)
}
