// Surveys the disk, and then plays the rules forward on what was seen.
import system { FsError }
import ./playback { Playback }
import ./reach
import ./rules { Rules }
import ./studies { Study }
import ./survey { Survey }
import ./timetable
import ./tree { join }
import ./outlook

pub data Request {
  rules: Rules,
  studies: List<Text>,  // paths, as the user wrote them
  working_folder: Text,
  start: Moment,
  end: Moment,
}

pub data Forecast { studies: List<Study>, gaps: Map<Text, FsError>, playback: Playback }

pub fn make(request: Request) -> Forecast {
  var survey = Survey()
  traced = request.studies.map(name => {
    path = if name.starts_with("/") { name } else { join(request.working_folder, name) }
    studies.trace_study(edit survey, name, path)
  })

  explored = reach.explore(edit survey, request.rules.cleanups)
  arrivals = timetable.arrivals(edit survey, request.rules.runs, request.start, request.end)

  (seen, gaps) = survey.finish()
  Forecast {
    studies: traced,
    gaps,
    playback: playback.play(seen, explored, arrivals, request.start, request.end),
  }
}

pub fn Forecast.fate(self, study: Study) -> outlook.Fate {
  outlook.fate(study, @playback.removals, has_gaps: not @gaps.is_empty())
}
