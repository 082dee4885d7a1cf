// Writes a forecast as a calendar.
import printf
import time
import zone { Zone }
import ./forecast { Forecast, Request }
import ./load { Verdict }
import ./losses { Loss, lost_by }
import ./outlook { Fate, LostFiles }
import ./plan { Plan }
import ./studies { Dangling, Study }
import ./tree { Id, Stamp }

pub data Report {
  request: read Request,
  forecast: read Forecast,
  plan: Plan?,
  zone: read Zone,
  lists_all: Bool,  // whether to show all of a study's troubles, or only the first
}

pub fn Report.text(self) -> Text {
  // Each fate takes a pass over all that the study needs, so it's found just once.
  fates = @forecast.studies.map(study => @forecast.fate(study))
  sections = [[@heading()], @already_broken(fates)]
    + @days(fates)
    + [@safe(fates), @unknown(fates)]
    + [@gaps(), @future_dates(), @doubts(), @total(), @rescue_plan()]

  // Other people chose the names, so they mustn't add lines or steer the terminal.
  shown = sections.filter(lines => not lines.is_empty())
  shown
    .map(lines => lines.map(line => "{printf.replace_control_chars(line)}\n").join(""))
    .join("\n")
}

fn Report.heading(self) -> Text {
  studies = @forecast.studies.size.with_noun("study", "studies")
  "{studies}, played from {@zone.format("%F %R %Z", @request.start)} through {@last_day()}"
}

fn Report.last_day(self) -> time.Date { @zone.to_local(@request.end - 1us).date }

fn section(title: Str, lines: [Text]) -> List<Text> {
  if lines.is_empty() { [] } else { ["{title}"] + lines.map(line => "  {line}") }
}

fn Report.already_broken(self, fates: [Fate]) -> List<Text> {
  var lines = List<Text>()
  for index, study in @forecast.studies {
    if fates[index] is not :already_broken { continue }

    // What's left of it may still be worth saving, so say how long there is.
    var troubles: List<Text> = [@describe_dangling(study.dangling[0])]
    if outlook.first_loss(study, @forecast.site) is some(next) {
      troubles.push(@describe_loss(next))
    }

    lines.append(@study_lines(study, troubles))
  }

  section("Already broken", lines)
}

// Returns a section for each day on which a study breaks.
fn Report.days(self, fates: [Fate]) -> List<List<Text>> {
  var breakages = List<(Moment, List<Text>)>()
  for index, study in @forecast.studies {
    if fates[index] is :breaks(first) {
      breakages.push((first.removal.at, @study_lines(study, [@describe_loss(first)])))
    }
  }

  breakages.sort_by(breakage => breakage.0)
  var days = Map<Text, List<Text>>()
  for (at, lines) in breakages {
    days.get_or_insert(@zone.format("%a %F", at), []).extend(lines)
  }

  days.map((day, lines) => section(day, lines))
}

fn Report.safe(self, fates: [Fate]) -> List<Text> {
  proved require @forecast.gaps.is_empty() or not fates.has(:safe)

  // If there's a gap, no study is listed as safe.
  claim @forecast.gaps.is_empty() or result.is_empty()

  section("Safe through {@last_day()}", @names_with(:safe, fates))
}

fn Report.unknown(self, fates: [Fate]) -> List<Text> {
  section("No break found, but the survey is incomplete", @names_with(:unknown, fates))
}

fn Report.names_with(self, fate: Fate, fates: [Fate]) -> List<Text> {
  var names = List<Text>()
  for index, study in @forecast.studies {
    if fates[index] == fate { names.push(study.name) }
  }

  names
}

fn Report.gaps(self) -> List<Text> {
  // Each gap has a line, below the title.
  claim @forecast.gaps.is_empty() or result.size == @forecast.gaps.size + 1

  section(
    "Couldn't be read",
    @forecast.gaps.map((path, reason) => "{@request.short(path)}: {reason}"),
  )
}

fn Report.study_lines(self, study: Study, take first_troubles: List<Text>) -> List<Text> {
  var lines = if @lists_all { @all_troubles(study) } else { first_troubles }
  var lost = LostFiles()
  lost.cover(study, @forecast.site)
  lines.push("preserve {describe_amount(lost.amount())}")
  section(study.name, lines)
}

fn Report.all_troubles(self, study: Study) -> List<Text> {
  losses = lost_by(study, @forecast.site).sorted_by(loss => loss.removal.at)
  study.dangling.map(each => @describe_dangling(each)) + losses.map(loss => @describe_loss(loss))
}

fn Report.future_dates(self) -> List<Text> {
  lines = @forecast.future_dates.map(flag => {
    end = match @forecast.site.removals.get(flag.id) {
      some(removal) => "line {removal.line} removes it on {@zone.format("%F", removal.at)}"
      none => "stays through {@last_day()}"
    }

    "{@path(flag.id)} is dated {@describe_future(flag.modified)}, and {end}"
  })

  section("Dated in the future", lines.sorted())
}

fn Report.describe_future(self, modified: Stamp) -> Text {
  // `format` would show any later time as the last day of 9999.
  if Moment.checked_from_seconds(Int(modified.floor_div(1_000_000_000))) is some(at)
      and at.ms() + @zone.offset_at(at).seconds * 1000 <= time.max_millis {
    return @zone.format("%F %R", at)
  }

  "after the year 9999"
}

fn Report.doubts(self) -> List<Text> {
  // The exit code goes by the same doubts.
  claim result.is_empty() == @forecast.doubts.is_empty()

  lines = @forecast.doubts.map(doubt => "line {doubt.line} {doubt.sign.message}")
  section("Check these rules", lines)
}

fn Report.total(self) -> List<Text> {
  var lost = LostFiles()
  for study in @forecast.studies { lost.cover(study, @forecast.site) }

  ["In all, preserve {describe_amount(lost.amount())}"]
}

fn Report.rescue_plan(self) -> List<Text> {
  plan = @plan else return []
  var lines = List<Text>()
  for index, study in @forecast.studies {
    if plan.verdicts[index] is some(verdict) { lines.push(describe_verdict(study, verdict)) }
  }

  done = if plan.load.end() is some(end) { ", done by {@minute_up(end)}" } else { "" }
  lines.push("copy {describe_amount(plan.load.amount())}{done}")
  caveat = if @forecast.gaps.is_empty() { "" } else { ", but the survey is incomplete" }
  section("Rescue plan{caveat}", lines)
}

// Rounds up to a minute of local time, even in a zone whose offset has seconds.
fn Report.minute_up(self, at: Moment) -> Text { @zone.format("%F %R", at + 1m - 1us) }

fn describe_verdict(study: Study, verdict: Verdict) -> Text {
  name = study.name + if study.dangling.is_empty() { "" } else { " (already broken)" }
  match verdict {
    :saved(adds) => "save {name}: adds {describe_amount(adds)}"
    :left(needs) => {
      var limits = List<Text>()
      if needs.space is some(space) { limits.push("{describe_bytes(space)} of space") }
      if needs.rate is some(rate) { limits.push("{describe_bytes(rate)} a second") }
      "leave {name}: needs {limits.join(" and ")}"
    }
  }
}

fn describe_amount(amount: losses.Amount) -> Text {
  "{describe_bytes(amount.bytes)} in {amount.files.with_noun("file", "files")}"
}

fn describe_bytes(count: i128) -> Text {
  bytes = Int.of(count) else return "{count} bytes"
  rounded = if bytes < 1000 { "" } else { " ({printf.format_size(bytes, :decimal)})" }
  "{bytes.with_noun("byte", "bytes")}{rounded}"
}

fn Report.describe_loss(self, loss: Loss) -> Text {
  when = @zone.format("%F %R", loss.removal.at)
  "{when} line {loss.removal.line} removes {@path(loss.need.step)}{@blame(loss.need.through)}"
}

fn Report.describe_dangling(self, dangling: Dangling) -> Text {
  fault = match dangling.fault {
    :missing(path) => "{@request.short(path)} is missing"
    :not_folder(path) => "{@request.short(path)} isn't a folder"
    :too_many_links => "links loop, or there are too many in a row"
  }

  "{fault}{@blame(dangling.through)}"
}

fn Report.blame(self, through: Id?) -> Text {
  if through is some(link) { " (via {@path(link)})" } else { "" }
}

fn Report.path(self, id: Id) -> Text { @request.short(@forecast.site.tree.nodes[id].path) }
