fn parse(text: Str, matches_hidden: Bool = false) -> Pattern? {
  choices = expand(text) catch _ { return none }
  located = choices.map(path => (List<Text>(), path.split('/').map(name => "{name}")))
  Pattern.parse(located, matches_hidden) catch _ { return none }
}

// Every name is taken to be a folder, except "link".
fn matches(text: Str, path: Str, matches_hidden: Bool = false) -> Bool {
  pattern = parse(text, matches_hidden) else panic("a bad pattern")
  var positions = copy pattern.starts
  for name in path.split('/') {
    positions = positions.flat_map(at => pattern.advance(at, name, name != "link"))
  }

  positions.any(at => pattern.parts[at] is :end)
}

test "a wildcard stays within one name" {
  expect matches(each("gfs/*", "gfs/20??", "*/[12]*", `{gfs,nam}/2027`), "gfs/2027")
  expect not matches("gfs/*", each("gfs", "gfs/2027/t2m", "nam/2027"))
}

test "two stars cross any number of folders, but no link" {
  expect matches(each("a/**/*.nc", "a/**/**/*.nc", "a/**"), each("a/x.nc", "a/b/c/x.nc"))
  expect not matches("a/**", "a")
  expect not matches("a/**/*.nc", "a/link/x.nc")
  expect matches("a/*/*.nc", "a/link/x.nc")
}

test "hidden names match only when that's asked for" {
  path = each(".x", ".b/x")
  expect not matches("**/*", path) and matches("**/*", path, matches_hidden: true)
  expect matches(".*", ".x")
}

test "the base folder's names aren't patterns" {
  pattern = Pattern.parse([(["[a]"], [])], false)
  expect pattern.advance(0, "[a]", true) == [1] and pattern.advance(0, "a", true).is_empty()
}

expect parse(each(`a\`, "[[:nothing:]]", "x[[:nothing:]]", `{1..3}`)) is none
expect parse(each(`*.{a, b}`, `{a,b}/`.repeat(40))) is none
expect parse(each(`{a,[[:nothing:]]}`, `{a,b}\`, `+(a|b){c,d}`)) is none

test "a pattern that parses can be matched with any name" (text: Text, name: Text) {
  if parse(text) is some(pattern) { _ = pattern.advance(0, name, true) }
}

test "a name has to match one of the patterns in full" {
  names = Names.parse(["*.idx", `{scratch,cor?.[0-9]}`, "[*]", `{,old}`])
  expect names.has(each("t2m.idx", "two\nlines.idx", "scratch", "core.7", "coré.7", "*", "old"))
  expect not names.has(each("idx", "t2m.idx2", "t2m.IDX", "scratchy", "core.77", "core.x"))
  expect not Names.parse([]).has("t2m")
}

test "a name's leading dot is matched by any wildcard" {
  expect Names.parse([each("*", "**", "*.swp", "?notes.swp", "[.]notes*", ".*")]).has(".notes.swp")
}

expect Names.parse(["*.idx", each("", "/", "a/b", "a/", `{a,b/c}`, "[/]")]) fails :malformed
expect Names.parse([each(`a\`, "[[:nothing:]]", `{1..3}`, `*.{a, b}`)]) fails :malformed

test "each pattern for names may have as many choices as a cleanup" {
  most = `{0,1,2,3,4,5,6,7,8,9}`.repeat(4)
  expect Names.parse([most, "x{most}"]).has(each("2027", "x2027"))
  expect Names.parse(["\{x,{most}\}"]) fails :too_many_choices
}

test "a pattern matches the same names as in a cleanup" (text: Text, name: Text) {
  names = Names.parse([text]) catch _ { return }
  if not name.has('/') {
    for tried in [name, text] {
      expect names.has(tried) == matches(text, tried, matches_hidden: true)
    }
  }
}

type Grouping = flat | nested | multiplied | across_folders
type Count = Int where 2 <= it <= 10_002
type Width = Int where 1 <= it <= 40

// Returns a pattern with about `count` choices, and those choices.
fn grouped(grouping: Grouping, count: Count, width: Width) -> (Text, List<Text>) {
  numbers = List.filled_by(count, number => number.zero_pad(width))
  few = numbers.first_items(count.isqrt())
  pairs = few.flat_map(left => few.map(right => "{left}.{right}"))
  square = "{in_braces(few)}.{in_braces(few)}"
  match grouping {
    :flat => (in_braces(numbers), numbers)
    :nested => (in_braces(numbers.chunks(7).map(chunk => in_braces(chunk))), numbers)
    :multiplied => (square, pairs)
    :across_folders => (
      in_braces(["a/{square}", "{square}/b"]),
      pairs.map(pair => "a/{pair}") + pairs.map(pair => "{pair}/b"),
    )
  }
}

fn in_braces(choices: [Text]) -> Text {
  if choices is [only] { only } else { "\{{choices.join(",")}\}" }
}

fn check_limit(grouping: Grouping, count: Count, width: Width) {
  (pattern, choices) = grouped(grouping, count, width)
  is_within = choices.size <= 10_000
  expect (parse(pattern) is not none) == is_within
  if is_within {
    expect expand(pattern) == choices
  } else {
    expect expand(pattern) fails :too_many_choices
  }

  if grouping is :across_folders { return }
  if is_within {
    names = Names.parse([pattern])
    expect choices.all(name => names.has(name))
  } else {
    expect Names.parse([pattern]) fails :too_many_choices
  }
}

test "only the number of choices limits a pattern" (
  grouping: Grouping,
  count: Count,
  width: Width,
) {
  check_limit(grouping, count, width)
}

test "the limit is the same, however the choices are grouped" {
  check_limit(each(Grouping.all), each(5000, 10_000, 10_001), 8)
}

test "one choice can be of any length" {
  pattern = "f[{"0".repeat(2000)}1]"
  expect matches(pattern, "f1") and Names.parse([pattern]).has("f1")
}
