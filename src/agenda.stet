// Puts the coming runs and cleanups in the order in which they happen.
import ./rules { Cleanup }
import ./timetable { Arrival }

// Each holds a position, in the arrivals or the cleanups.
pub type Action = arrival(Size) | cleanup(Size)

pub data Event { at: Moment, action: Action }

pub fn events(cleanups: [Cleanup], arrivals: [Arrival], start: Moment, end: Moment) -> List<Event> {
  // They're in order of time.
  claim every later in 0..result.size {
    every earlier in 0..later { result[earlier].at <= result[later].at }
  }

  // Every run is there, and every cleanup each time that it's due.
  claim every index, arrival in arrivals {
    result.has(Event { at: arrival.at, action: :arrival(index) })
  }

  claim every index, cleanup in cleanups {
    every at in cleanup.schedule.between(start, end) {
      result.has(Event { at, action: :cleanup(index) })
    }
  }

  // Nothing else is.
  claim every event in result {
    match event.action {
      :arrival(index) => arrivals.get(index)?.at == event.at
      :cleanup(index) =>
        cleanups.get(index) is some(cleanup) and cleanup.schedule.between(start, end).has(event.at)
    }
  }

  var found = List<Event>()
  for index, arrival in arrivals {
    found.push(Event { at: arrival.at, action: :arrival(index) })
  }

  for index, cleanup in cleanups {
    times = cleanup.schedule.between(start, end)
    found.append(times.map(at => Event { at, action: :cleanup(index) }))
  }

  // The sort is stable, so what's due at the same moment stays in the order above.
  found.sort_by(event => event.at)
  found
}
