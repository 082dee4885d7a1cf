// Decides what a cleanup removes.
import sorted { SortedMap }
import ./tree { Id, Stamp, stamp_at }

pub type Age = Duration where it >= 0s

pub type Policy = remove_at(Age) | keep_newest(Size)

// A candidate's place in line. The least is the oldest, and the path settles a tie.
pub type Rank = (Stamp, Text)

// All that one cleanup may remove, oldest first.
pub type Candidates { line: SortedMap<Rank, Id> }
  claim @line.is_valid()

pub fn Candidates.new() -> Candidates { Candidates { line: SortedMap.new() } }

pub fn Candidates.is_empty(self) -> Bool { @line.is_empty() }

pub fn Candidates.add(edit self, take rank: Rank, id: Id) { _ = @line.put(rank, id) }

pub fn Candidates.withdraw(edit self, rank: Rank) { _ = @line.remove(rank) }

// An age in nanoseconds. It's negative for a date in the future.
spec fn age_of(modified: Stamp, now: Moment) -> Int { now.micros() * 1000 - modified }

// Takes out and returns what the cleanup removes if it runs at `now`.
pub fn Candidates.sweep(edit self, policy: Policy, now: Moment) -> List<sorted.Entry<Rank, Id>> {
  // The oldest go, and all the others stay.
  claim (old @line).entries() == result + @line.entries()

  // By count, just as many stay as the rule keeps, if there were that many.
  claim if policy is :keep_newest(count) { @line.size == min(count, old @line.size) }

  // By age, a candidate goes if it has reached that age, and only then.
  claim if policy is :remove_at(age) {
    every gone in result { age_of(gone.key.0, now) >= age.micros() * 1000 }
  }

  claim if policy is :remove_at(age) {
    every kept in @line.entries() { age_of(kept.key.0, now) < age.micros() * 1000 }
  }

  // Nothing is too old before its own date has come.
  claim if policy is :remove_at(_) {
    every gone in result { gone.key.0 <= now.micros() * 1000 }
  }

  var removed = List<sorted.Entry<Rank, Id>>()
  while @line.first() is some(oldest) and is_due(policy, oldest.key.0, @line.size, now) {
    removed.push(@line.pop_first() else panic("the line has a first"))
  }

  removed
}

// Returns whether the oldest of `count` candidates has to go.
fn is_due(policy: Policy, modified: Stamp, count: Int, now: Moment) -> Bool {
  match policy {
    :remove_at(age) => modified <= stamp_at(now) - i128(age.micros()) * 1000
    :keep_newest(kept) => count > kept
  }
}
