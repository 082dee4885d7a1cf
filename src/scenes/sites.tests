// The sites and rules that the tests of more than one subject use.
import file_details
import system
import ../disks { make_file, make_folder, make_link, set_modified }

pub const radar_rule = `clean radar/* at "30 2 * * *" age 10d`

pub fn radar_site() {
  make_file("radar/a", 1500)
  make_file("radar/b", 20)
  set_modified("radar/a", "2030-01-01 00:00")
  set_modified("radar/b", "2030-01-05 00:00")
  make_link("hail/first", "../radar/b")
  make_link("hail/second", "../radar/a")
  make_link("flood/scan", "../radar/b")
  make_link("old/lost", "../radar/gone")
  make_link("old/scan", "../radar/b")
  make_file("calm/notes")
}

pub fn locked_site() {
  radar_site()
  file_details.chmod("radar", 0)
}

pub fn unlisted_site() {
  radar_site()
  file_details.chmod("radar", 0o111)
}

pub fn skewed_site() {
  radar_site()
  set_modified("radar/b", "2030-02-01 00:00")
  last = system.FileTime.from_seconds(each(253_402_300_800, Int.max_value()))
  file_details.set_times("radar/a", last, last)
}

// These are from the example in README.md.
pub const model_rules = """
  run   gfs/%Y%m%d  at @daily        delay 4h  latest gfs/latest
  clean gfs/20*     at "30 6 * * *"  keep 7
  """

pub fn model_site() {
  make_file("gfs/20300107/t2m.grib")
  set_modified("gfs/20300107", "2030-01-07 00:00")
  make_link("gfs/latest", "20300107")
  make_link("fog/t2m", "../gfs/20300107/t2m.grib")
}

pub const gfs_rule = "clean gfs/* at @daily age 7d"

pub fn one_run_site() {
  make_file("gfs/20300101/t2m", 5)
  set_modified("gfs/20300101/t2m", "2030-01-01 00:00")
}

pub const nam_rule = `run nam/t%Hz.grib at "0 */12 * * *" delay 2h as file`

pub const goes_rule = "clean goes/* at @daily keep 7 by name"

pub fn goes_site(prefix: Str = "") {
  for day in 5..=7 { make_file("goes/{prefix}203000{day}/ir", 5) }
}

pub const staggered_rules = """
  clean gfs/* at "1 0 * * *" age 7d
  clean nam/* at @daily age 7d
  """

pub fn hard_linked_site() {
  make_file("gfs/a", 100)
  make_folder("nam")
  file_details.make_hard_link("gfs/a", "nam/b")
}

// Returns braces that list these numbers.
pub fn number_choices(first: Int, last: Int, step: Int, width: Size) -> Text {
  var numbers = List<Text>()
  for number in first..=last by step { numbers.push(number.zero_pad(width)) }
  "\{{numbers.join(",")}\}"
}
