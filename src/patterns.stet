// Shell patterns for paths. They're matched a name at a time, so that the survey reads only the
// folders that can hold a match, and a new run can be matched from where its folder had got to.
import glob
import system

pub type Part = exact(Text) | wild(Text) | any_depth | end

// The parts of each choice that the braces give, one choice after another. Each begins at one of
// `starts`, and stops at an `end`, which never follows `any_depth`.
pub type Pattern {
  pub readonly parts: List<Part> = [],
  pub readonly starts: List<Size> = [],
  matches_hidden: Bool,
}

pub const max_choices = 10_000  // Each pair of braces can double them.

const any_length = glob.Options { max_pattern_bytes: system.no_limit }

const wildcard_starts = ascii_set(`*?[{`)

pub fn has_wildcard(text: Str) -> Bool { text.find_in(wildcard_starts) is not none }

// Whether a name in a pattern stands for just itself. One with a backslash doesn't, since that
// escapes the next character.
fn is_literal(name: Str) -> Bool { not has_wildcard(name) and not name.has('\\') }

pub type BadPattern = malformed | too_many_choices

// Returns the paths that braces stand for. As in the shell, that comes first, so a choice can be
// empty or have slashes.
pub fn expand(path: Str) -> List<Text> {
  choices = glob.expand_braces(path, max_choices) else fail fault_in_braces(path)
  if path.split('/').any(name => not is_literal(name) and has_other_syntax(name)) {
    fail BadPattern.malformed
  }

  choices
}

// `glob` refuses too many choices, or a range such as `{1..3}`, and doesn't say which it found.
// Without its dots, a pattern can only be refused for its choices.
fn fault_in_braces(path: Str) -> BadPattern {
  is_too_many = glob.expand_braces(path.replace(".", "_"), max_choices) is none
  if is_too_many { :too_many_choices } else { :malformed }
}

// Whether a name has another tool's syntax, such as `*.{a, b}` or `+(a|b)*`. Its braces aren't
// expanded, since a name that's cut from a path can seem to have far more choices than the path.
fn has_other_syntax(name: Str) -> Bool {
  options = glob.Options { ..any_length, max_expanded_bytes: 0 }
  _ = glob.Pattern.read(name, options) catch e { return e.kind is :other_syntax }
  false
}

// A choice is the names of a folder, which are taken as they are, and the names written below it,
// with their braces expanded.
pub fn Pattern.parse(choices: [(List<Text>, List<Text>)], matches_hidden: Bool) -> Pattern {
  var pattern = Pattern { matches_hidden }
  for (base, written) in choices {
    pattern.starts.push(pattern.parts.size)
    for name in base { pattern.parts.push(:exact(name)) }
    for name in written { pattern.parts.push(parse_part(name)) }
    if pattern.parts.last() is some(:any_depth) { pattern.parts.push(:wild("*")) }
    pattern.parts.push(:end)
  }

  pattern
}

fn parse_part(name: Str) -> Part {
  if name == "**" { return :any_depth }
  if is_literal(name) { return :exact(name) }

  _ = glob.fnmatch(name, "", any_length) catch _ { fail BadPattern.malformed }
  :wild(name)
}

// Returns where the pattern can have got to after `name`, if it was at the part `position` before.
pub fn Pattern.advance(self, position: Size, name: Str, is_folder: Bool) -> List<Size> {
  var next = List<Size>(), at = position
  while @parts[at] is :any_depth {
    if is_folder and fits("*", name, @matches_hidden) { next.push(at) }
    at += 1
  }

  if @parts[at] is :exact(wanted) and wanted == name { next.push(at + 1) }
  if @parts[at] is :wild(wildcard) and fits(wildcard, name, @matches_hidden) { next.push(at + 1) }
  next
}

fn fits(wildcard: Str, name: Str, matches_hidden: Bool) -> Bool {
  options = glob.Options { ..any_length, literal_leading_dot: not matches_hidden }
  glob.fnmatch(wildcard, name, options) catch _ { panic("it was checked when it was parsed") }
}

// The names that match any of some patterns, wherever they are. Wildcards match hidden names too.
pub type Names { exact: Set<Text> = Set(), wildcards: List<Text> = [] }

pub fn Names.new() -> Names { Names {} }

// Fails if a pattern is empty, has a slash, or is one that a cleanup would refuse.
pub fn Names.parse(written: [Text]) -> Names {
  var names = Names()
  for pattern in written {
    if pattern.is_empty() or pattern.has('/') { fail BadPattern.malformed }

    for choice in expand(pattern) {
      match parse_part(choice) {
        :exact(name) => names.exact.add(name)
        else => names.wildcards.push(choice)
      }
    }
  }

  names
}

pub fn Names.has(self, name: Str) -> Bool {
  @exact.has(name) or @wildcards.any(wildcard => fits(wildcard, name, matches_hidden: true))
}
