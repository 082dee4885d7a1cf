fn parse(text: Str, matches_hidden: Bool = false) -> Pattern? {
  choices = try expand(text)
  located = choices.map(path => (List<Text>(), path.split('/').map(name => "{name}")))
  Pattern.parse(located, matches_hidden)
}

// Every name is taken to be a folder, except "link".
fn matches(text: Str, path: Str, matches_hidden: Bool = false) -> Bool {
  pattern = parse(text, matches_hidden) else panic("a bad pattern")
  var positions = copy pattern.starts
  for name in path.split('/') {
    positions = positions.flat_map(at => pattern.advance(at, name, name != "link"))
  }

  positions.any(at => pattern.parts[at] is :end)
}

test "a wildcard stays within one name" {
  expect matches(each("gfs/*", "gfs/20??", "*/[12]*", `{gfs,nam}/2027`), "gfs/2027")
  expect not matches("gfs/*", each("gfs", "gfs/2027/t2m", "nam/2027"))
}

test "two stars cross any number of folders, but no link" {
  expect matches(each("a/**/*.nc", "a/**/**/*.nc", "a/**"), each("a/x.nc", "a/b/c/x.nc"))
  expect not matches("a/**", "a")
  expect not matches("a/**/*.nc", "a/link/x.nc")
  expect matches("a/*/*.nc", "a/link/x.nc")
}

test "hidden names match only when that's asked for" {
  path = each(".x", ".b/x")
  expect not matches("**/*", path) and matches("**/*", path, matches_hidden: true)
  expect matches(".*", ".x")
}

test "the base folder's names aren't patterns" {
  pattern = Pattern.parse([(["[a]"], [])], false) else panic("a bad pattern")
  expect pattern.advance(0, "[a]", true) == [1] and pattern.advance(0, "a", true).is_empty()
}

expect parse(each(`a\`, "[[:nothing:]]", "x[[:nothing:]]", `{1..3}`)) is none
expect parse(each(`*.{a, b}`, `{a,b}/`.repeat(40))) is none

test "a pattern that parses can be matched with any name" (text: Text, name: Text) {
  if parse(text) is some(pattern) { _ = pattern.advance(0, name, true) }
}
