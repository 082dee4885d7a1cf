import ./disks { at }

fn read(text: Str) -> Rules { parse(text, "/site/etc", Zone.new_utc()) }

fn complaint(text: Str) -> Text {
  _ = read(text) catch e { return "{e.line}: {e.message}" }
  ""
}

test "a cleanup has its line, policy and options" {
  rules = read("""
    # Scratch space
    clean /radar/*.h5 at @daily age 14d only files

    clean '../model runs/*' by name keep 8 at "30 2 * * *"  # nightly
    """)
  [radar, runs] = rules.cleanups else panic("expected two")
  expect radar.line == 2 and radar.policy == :remove_at(24h * 14) and radar.only == :files
  expect radar.pattern.parts == [:exact("radar"), :wild("*.h5"), :end] and radar.order == :time
  expect runs.line == 4 and runs.policy == :keep_newest(8) and runs.order == :name
  expect runs.pattern.parts == [:exact("site"), :exact("model runs"), :wild("*"), :end]
}

test "a zone covers the lines after it, and its clocks change" {
  rule = `clean x at "30 2 * * *" keep 1`
  rules = read("{rule}\nzone America/Denver\n{rule}")
  times = rules.cleanups.map(
    each => each.schedule.between(at("2027-03-13 02:30"), at("2027-03-16 02:30"))
  )
  expect times[0] == [at("2027-03-14 02:30"), at("2027-03-15 02:30")]
  expect times[1] == [at("2027-03-13 09:30"), at("2027-03-14 09:00"), at("2027-03-15 08:30")]
}

test "each mistake is named, with its line" {
  expect complaint("\nclean 'x") == "2: a quote isn't closed"
  expect complaint(each("purge x", "clean", "zone")).starts_with("1: expected `clean")
  expect complaint("zone Mars") == "1: there's no time zone Mars"
  expect complaint("clean x keep 1") == "1: `at` is missing"
  expect complaint("clean x keep 1 at noon")
    == "1: `at` takes five cron fields in quotes, not `noon`"
  expect complaint("clean x at @daily {each("", "age 1d keep 1")}")
    == "1: a cleanup needs either `age` or `keep`"
  expect complaint("clean x keep") == "1: `keep` needs a value"
  expect complaint("clean x keep 1 keep 2") == "1: `keep` is given twice"
  expect complaint("clean x kept 1") == "1: `kept` isn't one of at, age, keep, by, only, hidden"
  expect complaint("clean x keep {each("-1", "few", "9".repeat(30))}")
    .starts_with("1: `keep` takes")
  expect complaint("clean x age {each("-1d", "14", "999999y")}").starts_with("1: `age` takes")
  expect complaint("clean x age 1d by name") == "1: `by name` goes with `keep`"
  expect complaint("clean x/../y keep 1") == "1: `..` can only come at the start of a path"
  expect complaint("clean {each("/", ".", "''")} keep 1") == "1: the path names nothing"
  expect complaint("clean [[:x:]] keep 1") == "1: [[:x:]] isn't a valid pattern"
  expect complaint(`clean f{000..384} keep 1`) == `1: f{000..384} isn't a valid pattern`
}

test "a pattern with too many choices is told so, even if it's malformed too" {
  pattern = `{a,b}`.repeat(14) + each("", `{1..3}`, "+(a|b)", "[[:x:]]")
  expect complaint("clean '{pattern}' keep 1") == "1: the pattern has over 10,000 choices"
}

test "a backslash is an escape in a cleanup's pattern, but not in a run's path" {
  expect read(`clean '/a\-b' at @daily keep 1`).cleanups[0].pattern.advance(0, "a-b", true) == [1]
  expect read(`run '/a\-b' at @daily`).runs[0].path_at(Moment.epoch()).text == `/a\-b`
}

test "a damaged line is read or refused" (position: u8, inserted: Text) {
  line = `clean ../a/**/*.{nc,h5} at "0 */6 * * mon" keep 3 by name hidden yes`
  cut = Int(position) % line.size
  _ = complaint("{line[..cut]}{inserted}{line[cut + 1..]}")
}

test "a run is named for its cycle, in its own zone" {
  rules = parse("zone Asia/Tokyo\nrun gfs.%Y%m%d/%H at @hourly delay 4h", "/100%d", Zone.new_utc())
  expect rules.runs[0].path_at(at("2027-01-07 18:00")).text == "/100%d/gfs.20270108/03"
  expect rules.runs[0].delay == 4h and rules.runs[0].output == :folder
  expect complaint("run /{each("", ".", "..")}%.f at @daily")
    == "1: `%.f` isn't a field that a run's path can have"
}

test "a final slash limits a pattern to folders" {
  expect read("clean gfs/*/ at @daily keep 1").cleanups[0].only == :folders
  expect complaint("clean gfs/*/ keep 1 only files") == "1: a final slash matches only folders"
  expect read(`clean {gfs/*/,nam/*/} at @daily keep 1`).cleanups[0].only == :folders
  expect complaint(`clean {gfs/*/,nam/*} keep 1`)
    == "1: a final slash has to be on every choice, or none"
}

table Piece   | written: Str {
  letter      | "a"
  deeper      | "/b"
  field       | "%H"
  percent     | "%%"
  star        | "*"
  one         | "?"
  set         | "[ab]"
  open_set    | "["
  close_set   | "]"
  choices     | `{a,b}`
  open_brace  | `{`
  close_brace | `}`
  comma       | ","
}

test "a run's path is taken just if a cleanup would read it as plain names" (
  pieces: List<Piece>,
  in_folder: List<Piece>,
) {
  path = "x" + pieces.map(piece => piece.written).join("")
  folder = "/site" + in_folder.map(piece => piece.written).join("")
  names = names_in("{folder}/{path}").map(name => patterns.Part.exact(name))
  is_plain = {
    rules = parse("clean {path} at @daily keep 1", folder, Zone.new_utc())
    rules.cleanups[0].pattern.parts == names + [:end]
  } catch _ {
    false
  }

  is_taken = (parse("run {path} at @daily", folder, Zone.new_utc()).runs.size == 1) catch _ {
    false
  }

  expect is_taken == is_plain
}
