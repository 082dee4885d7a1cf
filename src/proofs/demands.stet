// Why a rate only has to be tried at the moments at which something is due.
part of demands

proof fn meets_one_more(earlier: [Demand], next: Demand, start: Moment, rate: Int) {
  require rate >= 0, next.by > start, every demand in earlier { demand.by < next.by }
  claim meets(earlier + [next], start, rate)
    == (meets(earlier, start, rate) and can_copy(total(earlier) + next.bytes, start, next.by, rate))

  all = earlier + [next]
  just_before = next.by - 1us
  prove due_by(all, just_before) == total(earlier)

  // From the last demand's moment on, all of them are due.
  prove every by: Moment {
    if by >= next.by {
      due_by(earlier, by) == total(earlier) and due_by(all, by) == total(earlier) + next.bytes
    }
  }
}

spec fn total(demands: [Demand]) -> Int { demands.sum(demand => demand.bytes) }
