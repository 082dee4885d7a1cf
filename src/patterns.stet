// Shell patterns for paths. They're matched a name at a time, so that the survey reads only the
// folders that can hold a match, and a new run can be matched from where its folder had got to.
import glob
import system

pub type Part = exact(Text) | wild(choices: List<Text>) | any_depth

// The last part is never `any_depth`.
pub type Pattern { pub readonly parts: List<Part>, matches_hidden: Bool }

// `base` is the names of a folder, which are taken as they are, and `written` is the pattern below
// it. Returns none if that's malformed.
pub fn Pattern.parse(base: [Text], written: [Text], matches_hidden: Bool) -> Pattern? {
  var parts = base.map(name => Part.exact(name))
  for name in written { parts.push(try parse_part(name)) }
  if parts.last() is some(:any_depth) { parts.push(:wild(["*"])) }
  Pattern { parts, matches_hidden }
}

const special = ascii_set(`*?[{\`)

fn parse_part(name: Str) -> Part? {
  if name == "**" { return :any_depth }
  if name.find_in(special) is none { return :exact(name) }

  // This refuses braces that would expand without bound.
  _ = glob.Pattern.read(name, glob.Options {}) catch _ { return none }
  choices = try glob.expand_braces(name, system.no_limit)
  for choice in choices {
    _ = glob.fnmatch(choice, "", glob.Options {}) catch _ { return none }
  }

  :wild(choices)
}

// Returns where the pattern can have got to after `name`, if it was at the part `position` before.
// `parts.size` means that all of it has matched.
pub fn Pattern.advance(self, position: Size, name: Str, is_folder: Bool) -> List<Size> {
  var next = List<Size>(), at = position
  while @parts[at] is :any_depth {
    if is_folder and @fits("*", name) { next.push(at) }
    at += 1
  }

  if @parts[at] is :exact(wanted) and wanted == name { next.push(at + 1) }
  if @parts[at] is :wild(choices) and choices.any(each => @fits(each, name)) { next.push(at + 1) }
  next
}

fn Pattern.fits(self, wildcard: Str, name: Str) -> Bool {
  options = glob.Options { literal_leading_dot: not @matches_hidden }
  glob.fnmatch(wildcard, name, options) catch _ { panic("it was checked when it was parsed") }
}
