// Surveys the disk, and then plays the rules forward on what was seen.
import system { FsError }
import ./doubts { Doubt }
import ./playback { Playback }
import ./reach
import ./rules { Rules }
import ./studies { Study }
import ./survey { Survey, any_read_failed }
import ./timetable
import ./tree { Id, Stamp, Tree, join, stamp_at }
import ./outlook

pub data Request {
  rules: Rules,
  studies: List<Text>,  // paths, as the user wrote them
  working_folder: Text,
  start: Moment,
  end: Moment,
}

pub data FutureDate { id: Id, modified: Stamp }

pub data Forecast {
  studies: List<Study>,
  gaps: Map<Text, FsError>,
  future_dates: List<FutureDate>,
  doubts: List<Doubt>,
  playback: Playback,
}

pub fn make(request: Request) -> Forecast {
  // No failure to read the disk is forgotten.
  claim if succeeds and any_read_failed() { not result.gaps.is_empty() }

  began = Clock.monotonic()
  var survey = Survey()
  traced = request.studies.map(name => {
    path = if name.starts_with("/") { name } else { join(request.working_folder, name) }
    studies.trace_study(edit survey, name, path)
  })

  explored = reach.explore(edit survey, request.rules.cleanups)
  arrivals = timetable.arrivals(edit survey, request.rules.runs, request.start, request.end)
  run_doubts = doubts.about_runs(edit survey, request.rules.runs, request.start)

  (seen, gaps) = survey.finish()

  // What was written while the survey ran isn't from the future.
  future_dates = dated_after(seen, request.start + (Clock.monotonic() - began))
  played = playback.play(seen, explored, arrivals, request.start, request.end)
  cleanup_doubts = doubts.about_cleanups(request.rules.cleanups, played, request.start)
  Forecast {
    studies: traced,
    gaps,
    future_dates,
    doubts: (run_doubts + cleanup_doubts).sorted_by(doubt => doubt.line),
    playback: played,
  }
}

fn dated_after(tree: Tree, now: Moment) -> List<FutureDate> {
  // Each future date is flagged, and no other.
  claim every index, node in tree.nodes {
    if node.modified > now.micros() * 1000 {
      any flag in result { Int(flag.id) == index }
    }
  }

  claim every flag in result {
    flag.modified > now.micros() * 1000 and tree.nodes.get(Int(flag.id))?.modified == flag.modified
  }

  var flagged = List<FutureDate>()
  for id: Id, node in tree.nodes {
    if node.modified > stamp_at(now) { flagged.push(FutureDate { id, modified: node.modified }) }
  }

  flagged
}

pub fn Forecast.fate(self, study: Study) -> outlook.Fate {
  // A gap anywhere keeps every study from being safe, but hides no break that was found.
  claim (result is :safe) == (@gaps.is_empty() and @spares(study))
  claim (result is :unknown) == (not @gaps.is_empty() and @spares(study))
  claim @spares(study) or result == outlook.fate(study, @playback.site.removals, has_gaps: false)

  outlook.fate(study, @playback.site.removals, has_gaps: not @gaps.is_empty())
}

// Nothing of the study's dangles, and nothing that it needs is removed.
pub spec fn Forecast.spares(self, study: Study) -> Bool {
  study.dangling.is_empty() and not outlook.loses_anything(study, @playback.site.removals)
}
