// All that a plan copies. It takes a study's losses only if it can then keep within its limits.
import ./demands { Demand, can_copy, due_by }
import ./losses { Loss, bytes_due, bytes_of }
import ./sizes { ByteCount }
import ./tree { Contents, Id }

pub type Rate = Int where it >= 1  // bytes a second

// A limit that's none doesn't apply.
pub data Limits { space: ByteCount?, rate: Rate? }

pub spec fn Limits.allow(self, list: [Loss], start: Moment) -> Bool {
  (if @space is some(space) { bytes_of(list) <= space })
    and if @rate is some(rate) { is_in_time(list, start, rate) }
}

// All that goes by each moment can be copied by then.
pub spec fn is_in_time(list: [Loss], start: Moment, rate: Int) -> Bool {
  every by: Moment {
    if by >= start { can_copy(bytes_due(list, by), start, by, rate) }
  }
}

// For each limit that falls short, the least that would do.
pub data Shortfall { space: i128?, rate: i128? }

pub type Verdict = saved(adds: losses.Amount) | left(needs: Shortfall)

pub spec fn Verdict.is_right(
  self,
  had: [Loss],
  offered: [Loss],
  limits: Limits,
  start: Moment,
) -> Bool {
  wanted = had + offered
  match self {
    :saved(adds) => limits.allow(wanted, start) and adds.bytes == bytes_of(wanted) - bytes_of(had)
    :left(needs) => not limits.allow(wanted, start) and needs.is_right(wanted, limits, start)
  }
}

spec fn Shortfall.is_right(self, wanted: [Loss], limits: Limits, start: Moment) -> Bool {
  (@space is not none) == (limits.space is some(space) and bytes_of(wanted) > space)
    and (@rate is not none) == (limits.rate is some(rate) and not is_in_time(wanted, start, rate))
    and (if @space is some(least) { least == bytes_of(wanted) })
    and if @rate is some(least) { is_least_rate(least, wanted, start) }
}

spec fn is_least_rate(least: Int, list: [Loss], start: Moment) -> Bool {
  every tried: i128 {
    if tried >= 0 { is_in_time(list, start, tried) == (tried >= least) }
  }
}

pub type Load {
  pub readonly limits: Limits,
  pub readonly start: Moment,
  pub readonly losses: Map<Id, Loss> = Map(),  // one for each step, however many studies need it
  deadlines: Map<Contents, Moment> = Map(),    // when the first of each file's names goes
  demands: List<Demand> = [],
  bytes: i128 = 0,
  pub readonly taken: ProofOnly<List<Loss>> = proof_only([]),  // `losses`, with repeats
}
  claim @limits.allow(@taken, @start)
  claim has_each_step(@losses, @taken)
  claim every loss in @taken { loss.removal.at > @start }
  claim @bytes == bytes_of(@taken)
  claim every by: Moment { due_by(@demands, by) == bytes_due(@taken, by) }
  claim every file: Contents { is_deadline(@deadlines.get(file), file, @taken) }

// Each step that the list loses is there, with one of the list's losses of it, and no other is.
spec fn has_each_step(by_step: Map<Id, Loss>, list: [Loss]) -> Bool {
  (every loss in list { by_step.has(loss.need.step) })
    and every step, loss in by_step { loss.need.step == step and list.has(loss) }
}

spec fn is_deadline(deadline: Moment?, file: Contents, list: [Loss]) -> Bool {
  (every loss in list {
    if loss.file == file { deadline is some(first) and first <= loss.removal.at }
  })
    and if deadline is some(first) {
      any loss in list { loss.file == file and loss.removal.at == first }
    }
}

pub fn Load.new(limits: Limits, start: Moment) -> Load { Load { limits, start } }

pub fn Load.amount(self) -> losses.Amount {
  losses.Amount { bytes: @bytes, files: @deadlines.size }
}

// Returns when copying ends, if there's a rate.
pub fn Load.end(self) -> Moment? { @start + demands.time_to_copy(@bytes, try @limits.rate) }

// Takes all of these losses, or none.
pub fn Load.offer(edit self, offered: [Loss]) -> Verdict {
  require every loss in offered { loss.removal.at > @start }
  claim result.is_right(old @taken, offered, @limits, @start)
  claim @taken == if result is :saved(_) { old @taken + offered } else { old @taken }

  growth = @growth(offered)
  bytes = @bytes + growth.bytes
  all_demands = demands.combined(@demands + growth.demands)
  prove every rate: i128 {
    demands.meets(all_demands, @start, rate) == is_in_time(@taken + offered, @start, rate)
  }

  needs = Shortfall {
    space: beyond(@limits.space, bytes),
    rate: beyond(@limits.rate, demands.least_rate(all_demands, @start)),
  }

  if needs.space is not none or needs.rate is not none { return :left(needs) }

  earlier_files = @deadlines.size
  for loss in offered { _ = @losses.get_or_insert(loss.need.step, loss) }
  put_all(edit @deadlines, growth.deadlines)
  @demands = all_demands
  @bytes = bytes
  @taken = proof_only(@taken + offered)
  :saved(losses.Amount { bytes: growth.bytes, files: @deadlines.size - earlier_files })
}

fn beyond(limit: Int?, needed: i128) -> i128? {
  if needed > try limit { needed } else { none }
}

fn put_all(edit deadlines: Map<Contents, Moment>, changed: Map<Contents, Moment>) {
  claim every file: Contents {
    deadlines.get(file) == (changed.get(file) else (old deadlines).get(file))
  }

  for file, deadline in changed { deadlines[file] = deadline }
}

// How a load would change if it took some losses.
type Growth {
  deadlines: Map<Contents, Moment> = Map(),  // those that are new, or sooner
  demands: List<Demand> = [],
  bytes: i128 = 0,
}

spec fn Growth.leads_to(self, list: [Loss], load: Load) -> Bool {
  load.bytes + @bytes == bytes_of(list)
    and (every by: Moment {
      due_by(load.demands, by) + due_by(@demands, by) == bytes_due(list, by)
    })
    and every file: Contents {
      is_deadline(@deadlines.get(file) else load.deadlines.get(file), file, list)
    }
}

fn Load.growth(self, offered: [Loss]) -> Growth {
  claim result.leads_to(@taken + offered, self)

  var growth = Growth {}
  for done, loss in offered {
    invariant growth.leads_to(@taken + offered[..done], self)

    proof losses.one_more(@taken + offered[..done], loss)
    prove @taken + offered[..done + 1] == @taken + offered[..done] + [loss]
    file = loss.file else continue
    match growth.deadlines.get(file) else @deadlines.get(file) {
      none => growth.bytes += file.bytes
      some(former) if former <= loss.removal.at => continue
      some(former) => growth.demands.push(Demand { by: former, bytes: -i128(file.bytes) })
    }

    growth.demands.push(Demand { by: loss.removal.at, bytes: file.bytes })
    growth.deadlines[file] = loss.removal.at
  }

  growth
}
