// Why a rate only has to be tried at the moments at which something is due.
part of demands

proof fn meets_one_more(earlier: [Demand], next: Demand, start: Moment, rate: Int) {
  require rate >= 0, next.by > start, every demand in earlier { demand.by < next.by }
  claim meets(earlier + [next], start, rate)
    == (meets(earlier, start, rate) and can_copy(total(earlier) + next.bytes, start, next.by, rate))

  all = earlier + [next]
  just_before = next.by - 1us
  all_due(earlier, just_before)
  all_due(all, next.by)
  prove due_by(all, just_before) == total(earlier)
  prove every by: Moment {
    if by >= next.by {
      due_by(earlier, by) == total(earlier) and due_by(all, by) == total(earlier) + next.bytes
    }
  } by {
    all_due(earlier, by)
  }

  prove every by: Moment {
    if by < next.by { due_by(all, by) == due_by(earlier, by) }
  }

  more_time(total(earlier), start, just_before, rate)
  more_time(total(earlier) + next.bytes, start, next.by, rate)
}

spec fn total(demands: [Demand]) -> Int { demands.sum(demand => demand.bytes) }

proof fn all_due(demands: [Demand], by: Moment) {
  require every demand in demands { demand.by <= by }
  claim due_by(demands, by) == total(demands)
}

proof fn more_time(bytes: Int, start: Moment, end: Moment, rate: Int) {
  require rate >= 0
  claim every later: Moment {
    if later >= end and can_copy(bytes, start, end, rate) { can_copy(bytes, start, later, rate) }
  }
}
