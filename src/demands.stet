// Works out how fast copying has to be, if it always takes first what's due first.
part proofs/demands

// Bytes that have to be copied by a moment. Negative ones cancel bytes that are now due sooner.
pub data Demand { by: Moment, bytes: i128 }

pub spec fn due_by(demands: [Demand], by: Moment) -> Int {
  demands.sum(demand => if demand.by <= by { demand.bytes } else { 0 })
}

pub spec fn can_copy(bytes: Int, start: Moment, end: Moment, rate: Int) -> Bool {
  bytes * 1_000_000 <= rate * (end.micros() - start.micros())
}

// All that's due by each moment can be copied by then.
pub spec fn meets(demands: [Demand], start: Moment, rate: Int) -> Bool {
  every by: Moment {
    if by >= start { can_copy(due_by(demands, by), start, by, rate) }
  }
}

pub spec fn is_combined(demands: [Demand]) -> Bool {
  every later in 0..demands.size {
    every earlier in 0..later { demands[earlier].by < demands[later].by }
  }
}

// Returns one demand for each moment, in order of time.
pub fn combined(take demands: List<Demand>) -> List<Demand> {
  claim is_combined(result)
  claim every by: Moment { due_by(result, by) == due_by(old demands, by) }

  demands.sort_by_int(demand => demand.by.micros())
  var totals = List<Demand>()
  for done, demand in demands {
    invariant totals.last()?.by == demands[..done].last()?.by
    invariant every by: Moment { due_by(totals, by) == due_by(demands[..done], by) }

    if totals.last()?.by == demand.by {
      totals[totals.size - 1].bytes += demand.bytes
    } else {
      totals.push(demand)
    }
  }

  totals
}

// Returns the fewest bytes a second that meet all of these demands.
pub fn least_rate(demands: [Demand], start: Moment) -> i128 {
  require every demand in demands { demand.by > start }
  proved require is_combined(demands)
  claim result >= 0
  claim every tried: i128 {
    if tried >= 0 { meets(demands, start, tried) == (tried >= result) }
  }

  var due = i128(0), rate = i128(0)
  for done, demand in demands {
    invariant due == total(demands[..done]) and rate >= 0

    // `rate` is the least that meets the demands so far.
    invariant every tried: i128 {
      if tried >= 0 { meets(demands[..done], start, tried) == (tried >= rate) }
    }

    due += demand.bytes
    rate = max(rate, divide_up(due * 1_000_000, (demand.by - start).micros()))
    prove every tried: i128 {
      if tried >= 0 { meets(demands[..done + 1], start, tried) == (tried >= rate) }
    } by {
      meets_one_more(demands[..done], demand, start, tried)
      prove demands[..done + 1] == demands[..done] + [demand]
    }
  }

  rate
}

pub fn time_to_copy(bytes: i128, rate: Int) -> Duration {
  Int(divide_up(bytes * 1_000_000, rate)) * 1us
}

fn divide_up(amount: i128, divisor: Int) -> i128 {
  require divisor > 0
  claim every tried: i128 { (amount <= tried * divisor) == (tried >= result) }

  (amount + divisor - 1).floor_div(divisor)
}
