// Reads the rules file. Each line is a word, its subject, and then pairs of an option and a value.
import shlex
import time
import tzdata
import zone { Cron, Zone }
import ./patterns { BadPattern, Pattern }
import ./retention { Age, Policy }
import ./run_paths { RunPath }
import ./templates { Template }
import ./tree { names_in }

pub data Rules { cleanups: List<Cleanup> = [], runs: List<Run> = [] }

pub data Cleanup {
  line: Int,
  pattern: Pattern,
  schedule: Schedule,
  policy: Policy,
  order: Order,
  only: Only?,
} where order is :time or policy is :keep_newest(_)

// What makes one candidate newer than another.
pub type Order = time | name

pub type Only = files | folders | links

// A line of the timetable. A run is named for its cycle, which is when `schedule` is due, and lands
// `delay` later.
pub data Run {
  line: Int,
  fixed_folder: RunPath,  // the deepest that's the same for every cycle
  template: Template,     // the rest of the path
  schedule: Schedule,
  delay: Duration,
  output: Output,
  latest: RunPath?,  // a link that each run replaces
}

pub type Output = folder | file

pub fn Run.path_at(self, cycle: Moment) -> RunPath {
  @fixed_folder.followed_by(@template.fill(@schedule.zone, cycle))
}

pub data Schedule { cron: Cron, zone: Zone }

pub fn Schedule.comes_after(self, start: Moment) -> Bool { @cron.next(@zone, start) is not none }

pub fn Schedule.first_from(self, moment: Moment) -> Moment? { @cron.next(@zone, moment - 1us) }

pub fn Schedule.last_by(self, moment: Moment) -> Moment? { @cron.previous(@zone, moment + 1us) }

// Returns each time that it's due, strictly between these two.
pub fn Schedule.between(self, start: Moment, end: Moment) -> List<Moment> {
  var times = List<Moment>(), last = start
  while @cron.next(@zone, last) is some(due) and due < end {
    times.push(due)
    last = due
  }

  times
}

pub data BadLine { line: Int, message: Text }

data Mistake { message: Text }

// Relative paths start in `folder`, which is absolute and leads through no link.
pub fn parse(text: Str, folder: Str, take local_zone: Zone) -> Rules {
  var reader = Reader { folder: names_in(folder), zone: local_zone }
  for index, line in text.lines() {
    reader.read(index + 1, line) catch e { fail BadLine { line: index + 1, message: e.message } }
  }

  reader.rules
}

type Reader { folder: List<Text>, zone: Zone, rules: Rules = Rules {} }

fn Reader.read(edit self, line: Int, text: Str) {
  words = shlex.split(text, skip_comments: true) else fail mistake("a quote isn't closed")
  match words {
    [] => {}
    ["zone", name] => @zone = tzdata.load(name) else fail mistake("there's no time zone {name}")
    ["clean", path, ..] => @rules.cleanups.push(@cleanup(line, path, Options.of(words[2..])))
    ["run", path, ..] => @rules.runs.push(@run(line, path, Options.of(words[2..])))
    else => fail mistake("expected `clean PATTERN ...`, `run PATH ...` or `zone NAME`")
  }
}

fn mistake(message: Str) -> Mistake { Mistake { message } }

fn Reader.cleanup(self, line: Int, path: Str, options: Options) -> Cleanup {
  options.allow_only(["at", "age", "keep", "by", "only", "hidden"])
  policy = options.policy()
  order = options.order(policy)
  choices = patterns.expand(path) catch fault { fail pattern_mistake(path, fault) }
  only = apply_final_slash(options.only(), choices)
  pattern = @pattern(path, choices, options.matches_hidden())
  Cleanup { line, pattern, schedule: @schedule(options), policy, order, only }
}

fn Reader.pattern(self, path: Str, choices: [Text], matches_hidden: Bool) -> Pattern {
  split = choices.map(choice => @split_path(choice))
  Pattern.parse(split, matches_hidden) catch fault { fail pattern_mistake(path, fault) }
}

fn pattern_mistake(path: Str, fault: BadPattern) -> Mistake {
  mistake(match fault {
    :malformed => "{path} isn't a valid pattern"
    :too_many_choices => "the pattern has over {patterns.max_choices.with_commas()} choices"
  })
}

// A final slash on a pattern means `only folders`.
fn apply_final_slash(only: Only?, choices: [Text]) -> Only? {
  slashes = choices.count(choice => choice.ends_with("/"))
  if slashes == 0 { return only }
  if slashes < choices.size {
    fail mistake("a final slash has to be on every choice, or none")
  }

  if only is some(:files | :links) { fail mistake("a final slash matches only folders") }
  :folders
}

fn Reader.run(self, line: Int, path: Str, options: Options) -> Run {
  options.allow_only(["at", "delay", "as", "latest"])

  // A run's path isn't a pattern, so a backslash in it is an ordinary character.
  if patterns.has_wildcard(path) {
    fail mistake(`a run's path can't have *, ?, [ or {: each path needs its own line`)
  }

  (base, written) = @split_path(path)
  fixed_names = written.find_where(name => name.has('%')) else (written.size - 1)
  template = Template.parse(written[fixed_names..].join("/")) catch e {
    fail mistake("`{e.written}` isn't a field that a run's path can have")
  }

  var latest: RunPath? = none
  if options.values.get("latest") is some(link) {
    (folder, names) = @split_path(link)
    latest = RunPath.of(folder + names)
  }

  Run {
    line,
    fixed_folder: RunPath.of(base + written[..fixed_names]),
    template,
    schedule: @schedule(options),
    delay: options.duration("delay") else 0s,
    output: options.get("as", "folder or file", word => Output.from_name(word)) else Output.folder,
    latest,
  }
}

fn Reader.schedule(self, options: Options) -> Schedule {
  cron = options.get("at", "five cron fields in quotes", text => Cron.read(text))
  Schedule { cron: cron else fail mistake("`at` is missing"), zone: @zone }
}

// Splits a path into the names of the folder that it starts in, and the names written after that.
fn Reader.split_path(self, path: Str) -> (List<Text>, List<Text>) {
  var base = if path.starts_with("/") { List<Text>() } else { copy @folder }
  var written = names_in(path)
  while written.first() == ".." {
    _ = written.remove(0)
    _ = base.pop()
  }

  if written.has("..") { fail mistake("`..` can only come at the start of a path") }
  if written.is_empty() or path.has(0) { fail mistake("the path names nothing") }
  (base, written)
}

type Options { values: Map<Text, Text> }

fn Options.of(words: [Text]) -> Options {
  var values = Map<Text, Text>()
  for pair in words.chunks(2) {
    [name, value] = pair else fail mistake("`{pair[0]}` needs a value")
    if values.put(name, value) is not none { fail mistake("`{name}` is given twice") }
  }

  Options { values }
}

fn Options.allow_only(self, names: [Str]) {
  for name, _ in @values {
    if not names.has(name) { fail mistake("`{name}` isn't one of {names.join(", ")}") }
  }
}

fn Options.get<T: Owned>(self, name: Str, expected: Str, convert: fn(Str) -> T?) -> T? {
  text = try @values.get(name)
  some(convert(text) else fail mistake("`{name}` takes {expected}, not `{text}`"))
}

fn Options.duration(self, name: Str) -> Age? {
  @get(name, "a length of time such as 36h or 14d", text => Age.of(try time.parse_duration(text)))
}

fn Options.count(self, name: Str) -> Size? {
  @get(name, "a count such as 8", text => Size.of(try text.to_int()))
}

fn Options.policy(self) -> Policy {
  match (@duration("age"), @count("keep")) {
    (some(age), none) => :remove_at(age)
    (none, some(count)) => :keep_newest(count)
    else => fail mistake("a cleanup needs either `age` or `keep`")
  }
}

fn Options.order(self, policy: Policy) -> Order {
  order = @get("by", "time or name", word => Order.from_name(word)) else Order.time
  if order is :name and policy is :remove_at(_) { fail mistake("`by name` goes with `keep`") }
  order
}

fn Options.only(self) -> Only? {
  @get("only", "files, folders or links", word => Only.from_name(word))
}

type Answer = yes | no

fn Options.matches_hidden(self) -> Bool {
  @get("hidden", "yes or no", word => Answer.from_name(word)) == :yes
}
