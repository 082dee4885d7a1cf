// dangle RULES STUDY...
//
// Predicts the day on which each case study breaks, as cleanups remove what it links to.
import cli
import file_details
import io
import system
import unix { Stderr }
import zone { Zone }
import ./forecast { Forecast, Request }
import ./listing
import ./load { Limits, Rate }
import ./outlook
import ./patterns { Names }
import ./plan
import ./playback { Obstacle }
import ./report { Report }
import ./rules { BadLine }
import ./sizes { ByteCount }

// The survey changes nothing on the disk.
claim never uses files except [files.read]

// Nothing asks for a study's fate without the survey's gaps.
claim never uses outlook.fate except [Forecast.fate]

// With no rules, every study would look safe.
claim before forecast.make(request) { request.rules.cleanups.size + request.rules.runs.size > 0 }

// All that's reported and planned comes from the forecast, which has no name twice.
claim before forecast.make(request) {
  every later, name in request.studies { not request.studies[..later].has(name) }
}

// Predicts the day on which each case study breaks, as cleanups remove what it links to.
data Options {
  rules: cli.File,     // the cleanup rules and the timetable of runs
  studies: Studies,    // a folder of links
  days: Size = 42,     // how many days after today to play
  now: Text?,          // start from this time, such as 2027-01-07T12:00
  list: Bool,          // list all that each study loses, and not just the first
  ignore: List<Text>,  // ignore whatever has a name like this, such as '*.idx'
  space: Text?,        // plan a rescue that fits in this much room, such as 4TB
  rate: Text?,         // plan a rescue that copies this much a second, such as 100MB
  files: Bool,         // print the plan's paths for tar --null, and the report on standard error
}

type Studies = List<cli.File> where it.size > 0

Options is cli.Cli {
  rules as "RULES",
  studies as "STUDY",
  now as "--now TIME",
  ignore as "--ignore NAME",
  space as "--space SIZE",
  rate as "--rate SIZE"
}

data BadInput { message: Text }

fn read_request(options: Options, local: Zone) -> Request {
  start = if options.now is some(text) { parse_time(text, local) } else { Clock.now() }
  day_after = local.to_local(start).date.plus_days(options.days + 1)
    else fail BadInput { message: "--days goes past the year 9999" }

  working_folder = io.real_path(".")
  text = io.read_text(options.rules.path())
  given = rules.parse(text, folder_of(options.rules) else working_folder, local)

  for study in options.studies {
    // The survey reports one that can't be reached, along with all the others.
    details = file_details.metadata(study.path(), follow: false) catch _ { continue }
    if details is none { fail io.error(study.path(), :missing) }
  }

  if given.cleanups.is_empty() and given.runs.is_empty() {
    expected = "expected a `clean` line or a `run` line"
    fail BadInput { message: "{options.rules.text()}: no rules: {expected}" }
  }

  Request {
    rules: given,
    studies: Set.of(options.studies.map(study => "{study.text()}")).keys(),
    ignored: parse_ignored(options.ignore),
    working_folder,
    start,
    end: local.start_of_day(day_after),
    is_live: options.now is none,
  }
}

// Returns the folder that really holds a file, even if it's named by a link in another one. That's
// none for a terminal, or a pipe with no name, as from `<(...)`.
fn folder_of(file: cli.File) -> Text? {
  if file_details.metadata(file.path(), follow: true)?.kind == :char_device { return none }

  real = io.real_path(file.path()) catch io.Error { reason: :missing, .. } { return none }
  "{real.cut_last('/').0}/"
}

fn parse_time(text: Str, local: Zone) -> Moment {
  parsed = zone.parse_iso8601(text)
    else fail BadInput { message: "--now takes a time such as 2027-01-07T12:00" }
  match parsed.moment_in(local) {
    :unique(at) | :ambiguous(at, _) | :skipped(at, _) => at
  }
}

fn parse_ignored(written: [Text]) -> Names {
  expected = "a pattern for one name, such as '*.idx', with no slash and at most 10,000 choices"
  Names.parse(written) catch _ { fail BadInput { message: "--ignore takes {expected}" } }
}

// Returns none if no plan is asked for.
fn read_limits(options: Options) -> Limits? {
  if options.space is none and options.rate is none and not options.files { return none }

  Limits {
    space: options.space.map(text => parse_size("--space", text)),
    rate: options.rate.map(text => parse_rate(text)),
  }
}

fn parse_rate(text: Str) -> Rate {
  Rate.of(parse_size("--rate", text)) else fail BadInput { message: "--rate is under 1 byte" }
}

fn parse_size(option: Str, text: Str) -> ByteCount {
  expected = "a size such as 500, 1.5kB, 100MB, 20GB or 4TB, up to 1000000TB"
  sizes.parse(text) else fail BadInput { message: "{option} takes {expected}" }
}

// The exit codes that README.md gives.
spec fn is_code_for(code: u8, made: Forecast) -> Bool {
  all_spared = every study in made.studies { made.spares(study) }
  match code {
    0 => made.gaps.is_empty() and all_spared and made.doubts.is_empty()
    1 => made.gaps.is_empty() and not all_spared
    3 => not made.gaps.is_empty()
    4 => made.gaps.is_empty() and all_spared and not made.doubts.is_empty()
    else => false
  }
}

fn exit_code(made: Forecast) -> u8 {
  claim is_code_for(result, made)

  if not made.gaps.is_empty() { return 3 }
  if not made.studies.all(study => made.fate(study) is :safe) { return 1 }
  if made.doubts.is_empty() { 0 } else { 4 }
}

fn run(options: Options) -> u8 {
  claim if succeeds {
    last forecast.make returned made and is_code_for(result, made)
  }

  local = zone.local(system.time_zone()) catch e { fail BadInput { message: "{e}" } }
  request = read_request(options, local)
  limits = read_limits(options)
  made = forecast.make(request)
  planned = limits.map(given => plan.make(made.studies, made.site, given, request.start))
  report = Report { request, forecast: made, plan: planned, zone: local, lists_all: options.list }
  if options.files and report.plan is some(chosen) {
    print_list(listing.encode(chosen.load, made.site.tree, request), report.text())
  } else {
    io.with_stdout(print => print(report.text()))
  }

  exit_code(made)
}

// The report goes first, since tar may take hours over the list. Losing it mustn't stop a rescue.
fn print_list(list: [u8], report: Str) {
  outcome = Stderr.write(report)
  io.with_stdout(print => print(list))
  if outcome is :failed(reason) { fail io.error("standard error", reason) }
}

fn main() -> u8 {
  claim every run returned code { result == code }
  claim if run failed _ { result == 2 }

  options = cli.read<Options>("dangle") catch e { return cli.report(e) }
  run(options) catch e {
    message = match e {
      BadInput(bad) => bad.message
      BadLine(bad) => "{options.rules.text()}:{bad.line}: {bad.message}"
      Obstacle(found) => "{options.rules.text()}:{found.line}: {found.path} is in the run's way"
      io.Error(failure) => failure.unquoted()
    }

    io.report(2, "dangle: {system.unquoted_line(message)}")
  }
}
