// Decides what a cleanup removes.
import sorted { SortedMap }
import ./tree { Id, Stamp, stamp_at }

pub type Age = Duration where it >= 0s

pub type Policy = remove_at(Age) | keep_newest(Size)

// A candidate and its place in line. The least is the oldest, and the path settles a tie.
pub type Rank = (Stamp, Text, Id)

// All that one cleanup may remove, oldest first.
pub type Candidates { line: SortedMap<Rank, ()> }
  claim @line.is_valid()

pub spec fn Candidates.ranks(self) -> List<Rank> {
  claim every later in 0..result.size {
    every earlier in 0..later { result[earlier] < result[later] }
  }

  claim every rank: Rank { result.has(rank) == @has(rank) }

  @line.entries().map(entry => entry.key)
}

pub spec fn Candidates.has(self, rank: Rank) -> Bool { @line.has(rank) }

pub fn Candidates.new() -> Candidates { Candidates { line: SortedMap.new() } }

pub fn Candidates.is_empty(self) -> Bool { @line.is_empty() }

pub fn Candidates.add(edit self, take rank: Rank) {
  claim every other: Rank { @has(other) == (other == rank or (old self).has(other)) }

  _ = @line.put(rank, ())
}

pub fn Candidates.withdraw(edit self, rank: Rank) {
  claim every other: Rank { @has(other) == (other != rank and (old self).has(other)) }

  _ = @line.remove(rank)
}

// An age in nanoseconds. It's negative for a date in the future.
pub spec fn age_of(modified: Stamp, now: Moment) -> Int { now.micros() * 1000 - modified }

// Returns what the cleanup removes if it runs at `now`.
pub fn Candidates.due(self, policy: Policy, now: Moment) -> List<Id> {
  spec ranks = @ranks()

  // The oldest go, and all the others stay.
  claim result.size <= ranks.size and every place, id in result { ranks[place].2 == id }

  // By count, just as many stay as the rule keeps, if there were that many.
  claim if policy is :keep_newest(count) { ranks.size - result.size == min(count, ranks.size) }

  // By age, a candidate goes if it has reached that age, and only then.
  claim if policy is :remove_at(age) {
    every place, rank in ranks {
      (place < result.size) == (age_of(rank.0, now) >= age.micros() * 1000)
    }
  }

  // Nothing is too old before its own date has come.
  claim if policy is :remove_at(_) {
    every place, rank in ranks {
      if place < result.size { rank.0 <= now.micros() * 1000 }
    }
  }

  var chosen = List<Id>()
  for oldest in @line.iter() {
    if not is_due(policy, oldest.key.0, @line.size - chosen.size, now) { break }
    chosen.push(oldest.key.2)
  }

  chosen
}

// Returns whether the oldest of `count` candidates has to go.
fn is_due(policy: Policy, modified: Stamp, count: Int, now: Moment) -> Bool {
  match policy {
    :remove_at(age) => modified <= stamp_at(now) - i128(age.micros()) * 1000
    :keep_newest(kept) => count > kept
  }
}
