// Surveys the disk, and then plays the rules forward on what was seen.
import system { FsError }
import ./doubts { Doubt }
import ./patterns { Names }
import ./playback { Unsurveyed }
import ./reach { Unseen }
import ./rules { Rules }
import ./site { Site }
import ./studies { Study }
import ./survey { Survey, any_read_failed }
import ./timetable
import ./tree { Id, Stamp, Tree, stamp_at }
import ./outlook

pub data Request {
  rules: Rules,
  studies: List<Text>,  // paths, as the user wrote them, each once
  ignored: Names,
  working_folder: Text,  // leads through no link
  start: Moment,
  end: Moment,
  is_live: Bool,  // whether `start` came from the clock, and not from --now
}

// A path is shown as relative if it's below the working folder.
pub fn Request.short(self, path: Str) -> Text { path.trim_prefix("{@working_folder}/") }

pub data FutureDate { id: Id, modified: Stamp }

pub data Forecast {
  studies: List<Study>,
  gaps: Map<Text, FsError>,
  future_dates: List<FutureDate>,
  doubts: List<Doubt>,
  site: Site,  // as it is after the last day, with all that was removed
}

// Only playing shows where links will lead. If that's to a part of the disk that wasn't read, this
// starts again, with a survey that takes that in too.
pub fn make(request: Request) -> Forecast {
  claim if succeeds {
    last attempt(asked, _) returned made and identical(asked, request) and identical(made, result)
  }

  var missed = List<Unseen>()
  loop {
    return attempt(request, missed) catch Unsurveyed(more) {
      missed.extend(more.parts)
      continue
    }
  }
}

fn attempt(request: Request, missed: [Unseen]) -> Forecast {
  // No failure to read the disk is forgotten.
  claim if succeeds and any_read_failed() { not result.gaps.is_empty() }

  // The user's cleanups are played on the surveyed tree, and on that same tree each study has all
  // of its needs, unless it dangles or there's a gap.
  claim if succeeds {
    any playback.play(seen, cleanups, _, start, end) returned played {
      identical(played.site, result.site)
        and identical(cleanups, request.rules.cleanups)
        and (start, end) == (request.start, request.end)
        and result.studies.size == request.studies.size
        and if result.gaps.is_empty() { request.is_traced(result.studies, seen) }
    }
  }

  // The runs that are played are those of the user's timetable.
  claim before playback.play(_, _, coming, start, end) {
    any timetable.arrivals(_, runs, from, until) returned planned {
      identical(runs, request.rules.runs) and (from, until) == (start, end) and planned == coming
    }
  }

  // The played tree's dates are flagged against the clock, or else against the time that was given.
  claim if succeeds {
    any dated_after(dated, now) returned flagged {
      flagged == result.future_dates
        and (any playback.play(seen, _, _, _, _) returned _ { identical(seen, dated) })
        and if request.is_live {
          last Clock.now returned time and time == now
        } else {
          now == request.start
        }
    }
  }

  var survey = Survey()
  reach.explore_unseen(edit survey, request.rules.cleanups, missed)
  traced = trace_studies(edit survey, request)
  spec when_traced = survey.tree
  spec was_whole = survey.gaps.is_empty()
  reach.explore(edit survey, request.rules.cleanups)
  spec when_explored = survey.tree

  // Saying after each stage that no gap was lost keeps the search short.
  prove if survey.gaps.is_empty() { was_whole }
  arrivals = timetable.arrivals(edit survey, request.rules.runs, request.start, request.end)
  spec when_planned = survey.tree
  prove if survey.gaps.is_empty() { was_whole }  // as above
  run_doubts = doubts.about_runs(edit survey, request.rules.runs, request.start)
  prove if survey.gaps.is_empty() { was_whole }  // as above

  // Since the studies were traced, the survey has lost no name.
  prove survey.tree.extends(when_traced) by {
    // Each stage extends the one before it.
    tree.extends_in_turn(when_traced, when_explored, when_planned)

    // So does the last, which looked for the runs' folders and links.
    tree.extends_in_turn(when_traced, when_planned, survey.tree)
  }

  (seen, gaps) = survey.finish()
  proof if was_whole { stays_traced(request, traced, when_traced, seen) }

  // What was written while the survey ran isn't from the future.
  future_dates = dated_after(seen, if request.is_live { Clock.now() } else { request.start })
  played = playback.play(seen, request.rules.cleanups, arrivals, request.start, request.end)
  cleanup_doubts = doubts.about_cleanups(request.rules, played, request.start, request.end)
  Forecast {
    studies: traced,
    gaps,
    future_dates,
    doubts: (run_doubts + cleanup_doubts).sorted_by(doubt => doubt.line),
    site: played.site,
  }
}

fn trace_studies(edit survey: Survey, request: Request) -> List<Study> {
  claim result.size == request.studies.size and survey.continues(old survey)
  claim if survey.gaps.is_empty() { request.is_traced(result, survey.tree) }

  var traced = List<Study>()
  for done, name in request.studies {
    invariant traced.size == done and survey.continues(old survey)
    invariant if survey.gaps.is_empty() { request.is_traced(traced, survey.tree) }

    spec earlier = survey.tree
    study = studies.trace_study(edit survey, name, request.locate_study(name), request.ignored)
    proof if survey.gaps.is_empty() { stays_traced(request, traced, earlier, survey.tree) }
    traced.push(study)
  }

  traced
}

// Returns a study's absolute path. Any `.` and `..` that begin its name only say where it is, so it
// doesn't need the folders that they leave.
fn Request.locate_study(self, name: Str) -> Text {
  claim result == @study_path(name)

  if name.starts_with("/") { return name }

  var folder = @working_folder[..], rest = name
  while not rest.is_empty() {
    invariant path_from(folder, rest) == @study_path(name)

    (first, others) = rest.cut('/')
    if tree.is_name(first) { break }
    if first == ".." { folder = folder.cut_last('/').0 }
    rest = others else ""
  }

  "{folder}/{rest}"
}

// These are the first of the studies that were asked for, and each is complete or else dangles.
spec fn Request.is_traced(self, traced: [Study], tree: Tree) -> Bool {
  every index, study in traced {
    @studies.get(index) == study.name
      and if study.dangling.is_empty() {
        study.is_complete(tree, @ignored, @study_path(study.name))
      }
  }
}

spec fn Request.study_path(self, name: Str) -> [u8] {
  if name.starts_with("/") { name } else { path_from(@working_folder, name) }
}

spec fn path_from(folder: [u8], name: [u8]) -> [u8] {
  decreases name.size

  (first, rest) = name.cut('/')
  if name.is_empty() {
    folder + "/"
  } else if first == "" or first == "." {
    path_from(folder, rest else "")
  } else if first == ".." {
    path_from(folder.cut_last('/').0, rest else "")
  } else {
    folder + "/" + name
  }
}

proof fn stays_traced(request: Request, traced: [Study], tree: Tree, later: Tree) {
  require request.is_traced(traced, tree), later.extends(tree)
  claim request.is_traced(traced, later)

  prove every study in traced {
    if study.dangling.is_empty() {
      study.is_complete(later, request.ignored, request.study_path(study.name))
    }
  } by {
    studies.stays_complete(study, tree, later, request.ignored, request.study_path(study.name))
  }
}

fn dated_after(tree: Tree, now: Moment) -> List<FutureDate> {
  // Each future date is flagged, and no other.
  claim every index, node in tree.nodes {
    if node.modified > now.micros() * 1000 {
      any flag in result { Int(flag.id) == index }
    }
  }

  claim every flag in result {
    flag.modified > now.micros() * 1000 and tree.nodes.get(Int(flag.id))?.modified == flag.modified
  }

  var flagged = List<FutureDate>()
  for id: Id, node in tree.nodes {
    if node.modified > stamp_at(now) { flagged.push(FutureDate { id, modified: node.modified }) }
  }

  flagged
}

pub fn Forecast.fate(self, study: Study) -> outlook.Fate {
  // A gap anywhere keeps every study from being safe, but hides no break that was found.
  claim (result is :safe) == (@gaps.is_empty() and @spares(study))
  claim (result is :unknown) == (not @gaps.is_empty() and @spares(study))
  claim @spares(study) or result == outlook.fate(study, @site, has_gaps: false)

  outlook.fate(study, @site, has_gaps: not @gaps.is_empty())
}

// Nothing of the study's dangles, and nothing that it needs is removed.
pub spec fn Forecast.spares(self, study: Study) -> Bool {
  study.dangling.is_empty() and not outlook.loses_anything(study, @site)
}
