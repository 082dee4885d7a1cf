// These tests run the real main on a simulated machine.
import server/scenarios { CommandResult, main_host, run_command, write_file }
import ./disks { make_file, make_link, set_modified }
import ./scenes/sites {
  gfs_rule, goes_rule, goes_site, hard_linked_site, nam_rule, number_choices, radar_rule,
  radar_site, skewed_site, staggered_rules, unlisted_site, wrf_rule,
}

// Runs `scene` on a machine with these rules, and with the files that `build` makes.
pub fn with_site(text: Str, build: fn() fails io.Error, scene: fn()) {
  scenarios.run(main, autostart: false, files: [("rules", text)], () => {
    main_host().run_function(() => build() catch e { panic("{e}") })
    scene()
  })
}

// Runs `scene` on a machine that has files of these sizes.
pub fn with_files(text: Str, files: [(Str, Int)], scene: fn()) {
  with_site(text, () => for (path, bytes) in files { make_file(path, bytes) }, scene)
}

// Runs the command with those rules, as if at this time on January 7, 2030.
pub fn dangle(arguments: Str, at: Str = "12:00") -> CommandResult {
  run_command("--now 2030-01-07T{at} rules {arguments}")
}

test "the calendar is in order of days, and a shared file counts once in all" with scenarios {
  with_site(radar_rule, radar_site, () => {
    expect dangle("calm flood hail old") == CommandResult {
      exit_code: 1,
      stdout: """
        4 studies, played from 2030-01-07 12:00 UTC through 2030-02-18

        Already broken
          old
            radar/gone is missing (via old/lost)
            2030-01-15 02:30 line 1 removes radar/b (via old/scan)
            preserve 20 bytes in 1 file

        Fri 2030-01-11
          hail
            2030-01-11 02:30 line 1 removes radar/a (via hail/second)
            preserve 1,520 bytes (1.5 kB) in 2 files

        Tue 2030-01-15
          flood
            2030-01-15 02:30 line 1 removes radar/b (via flood/scan)
            preserve 20 bytes in 1 file

        Safe through 2030-02-18
          calm

        In all, preserve 1,520 bytes (1.5 kB) in 2 files

        """,
    }
  })
}

test "--list shows every loss" with scenarios {
  with_site(radar_rule, radar_site, () => {
    expect dangle("--list hail").stdout.contains("""
          2030-01-11 02:30 line 1 removes radar/a (via hail/second)
          2030-01-15 02:30 line 1 removes radar/b (via hail/first)
      """)
    expect dangle("--list old").stdout.contains("""
          radar/gone is missing (via old/lost)
          2030-01-15 02:30 line 1 removes radar/b (via old/scan)
      """)
  })
}

test "all of the last day is played, and no more" with scenarios {
  with_site(radar_rule, radar_site, () => {
    expect dangle("--days 3 hail").exit_code == 0
    expect dangle("--days 4 hail").exit_code == 1
    write_file("rules", `clean radar/* at "59 23 * * *" age 1d`)
    expect dangle("--days 0 hail").exit_code == 1
    write_file("rules", `clean radar/* at @midnight age 1d`)
    expect dangle("--days 0 hail").exit_code == 0
  })
}

test "future dates are flagged, and aged as they stand" with scenarios {
  with_site(radar_rule, skewed_site, () => {
    calendar = dangle("hail").stdout
    expect calendar.contains("Mon 2030-02-11\n  hail\n")
    expect calendar.contains("""
      Dated in the future
        radar/a is dated after the year 9999, and stays through 2030-02-18
        radar/b is dated 2030-02-01 00:00, and line 1 removes it on 2030-02-11

      In all
      """)
  })
}

fn linked_rules_site() {
  radar_site()
  make_link("etc/rules", "../rules")
  make_file("etc/radar/decoy")
}

test "rules mean the same through a link in another folder" with scenarios {
  with_site(radar_rule, linked_rules_site, () => {
    outcome = run_command("--now 2030-01-07T12:00 etc/rules hail")
    expect outcome.exit_code == 1 and outcome == dangle("hail")
  })
}

fn nam_site() {
  make_file("nam/t00z.grib", 5)
  make_file("nam/t12z.grib", 7)
  make_file("nam/notes", 12)
}

test "a study breaks when a run replaces its file, unless a cleanup is first" with scenarios {
  (cleanup, first) =
    each(("", "02:00 line 1"), ("clean nam/t00z.grib at @daily age 1d", "00:00 line 2"))
  with_site("{nam_rule}\n{cleanup}", nam_site, () => {
    expect dangle("nam --list", at: "15:00") == CommandResult {
      exit_code: 1,
      stdout: """
        1 study, played from 2030-01-07 15:00 UTC through 2030-02-18

        Tue 2030-01-08
          nam
            2030-01-08 {first} removes nam/t00z.grib
            2030-01-08 14:00 line 1 removes nam/t12z.grib
            preserve 12 bytes in 2 files

        In all, preserve 12 bytes in 2 files

        """,
    }
  })
}

test "replacing a file makes its folder new, and reusing a folder removes nothing" with scenarios {
  text = """
    run nam/out.grib at @daily as file
    run nam/static at @daily
    clean nam/ at "30 6 * * *" age 2d
    """
  with_site(
    text,
    () => {
      make_file("nam/out.grib", 5)
      make_file("nam/static/terrain", 6)
    },
    () => {
      expect dangle("nam/static", at: "15:00") == CommandResult {
        exit_code: 0,
        stdout: """
          1 study, played from 2030-01-07 15:00 UTC through 2030-02-18

          Safe through 2030-02-18
            nam/static

          In all, preserve 0 bytes in 0 files

          """,
      }
    },
  )
}

fn wrf_site() {
  for hour in ["00", "12"] {
    make_file("wrf/{hour}/out", 5)
    set_modified("wrf/{hour}/out", "2030-01-07 00:00")
  }

  make_link("wrf/latest", "12")
  make_link("cases/a/out", "../../wrf/00/out")
  make_link("cases/b/out", "../../wrf/12/out")
}

test "a run replaces a file that it only comes to once a link has moved" with scenarios {
  with_site(
    "{wrf_rule}\nrun wrf/latest/maps/rain at @daily as file",
    () => {
      wrf_site()
      make_file("flood/rain")
      make_link("wrf/00/maps", "../../flood")
    },
    () => {
      outcome = dangle("flood")
      expect outcome.exit_code == 1
      expect outcome.stdout.contains("2030-01-08 00:00 line 2 removes flood/rain\n")
    },
  )
}

test "a cleanup through a moving link cleans the run that it leads to then" with scenarios {
  with_site(wrf_rule + "\n" + `clean wrf/latest/* at "30 6 * * *" age 1d`, wrf_site, () => {
    expect dangle("cases/a cases/b") == CommandResult {
      exit_code: 1,
      stdout: """
        2 studies, played from 2030-01-07 12:00 UTC through 2030-02-18

        Tue 2030-01-08
          cases/a
            2030-01-08 06:30 line 2 removes wrf/00/out (via cases/a/out)
            preserve 5 bytes in 1 file

        Safe through 2030-02-18
          cases/b

        In all, preserve 5 bytes in 1 file

        """,
    }
  })
}

// Returns the section that these options add to the report, and expects nothing else to change.
fn plan_for(studies: Str, options: Str) -> Text {
  plain = dangle(studies, at: "23:59")
  outcome = dangle("{studies} {options}", at: "23:59")
  expect outcome.exit_code == plain.exit_code and outcome.stderr == ""
  expect outcome.stdout.starts_with("{plain.stdout}\n") and outcome.stdout.ends_with("\n")
  outcome.stdout[plain.stdout.size + 1..outcome.stdout.size - 1]
}

test "a plan goes on past a study that doesn't fit, and skips a safe one" with scenarios {
  files = [
    ("gfs/a/t2m", 5),
    ("gfs/a/wind", 7),
    ("gfs/b/t2m", 20),
    ("gfs/c/t2m", 5),
    ("kept/notes", 12),
  ]
  with_files(gfs_rule, files, () => {
    expect plan_for("gfs/a kept gfs/b gfs/c", "--space 17") == """
      Rescue plan
        save gfs/a: adds 12 bytes in 2 files
        leave gfs/b: needs 32 bytes of space
        save gfs/c: adds 5 bytes in 1 file
        copy 17 bytes in 3 files
      """
  })
}

test "a file that studies share counts once, in the total and in a plan" with scenarios {
  with_files(gfs_rule, [("gfs/a/sub/deep/t2m", 1000), ("gfs/a/wind", 5), ("gfs/b/t2m", 1)], () => {
    names = "gfs/a/sub gfs/a gfs/a/sub gfs/a/sub/deep gfs/b"
    expect dangle(names, at: "23:59").stdout == """
      4 studies, played from 2030-01-07 23:59 UTC through 2030-02-18

      Tue 2030-01-08
        gfs/a/sub
          2030-01-08 00:00 line 1 removes gfs/a
          preserve 1,000 bytes (1.0 kB) in 1 file
        gfs/a
          2030-01-08 00:00 line 1 removes gfs/a
          preserve 1,005 bytes (1.0 kB) in 2 files
        gfs/a/sub/deep
          2030-01-08 00:00 line 1 removes gfs/a
          preserve 1,000 bytes (1.0 kB) in 1 file
        gfs/b
          2030-01-08 00:00 line 1 removes gfs/b
          preserve 1 byte in 1 file

      In all, preserve 1,006 bytes (1.0 kB) in 3 files

      """
    expect plan_for(names, "--space 1.0059kB") == """
      Rescue plan
        save gfs/a/sub: adds 1,000 bytes (1.0 kB) in 1 file
        save gfs/a: adds 5 bytes in 1 file
        save gfs/a/sub/deep: adds 0 bytes in 0 files
        leave gfs/b: needs 1,006 bytes (1.0 kB) of space
        copy 1,005 bytes (1.0 kB) in 2 files
      """
  })
}

test "a broken study is planned for what's left, if it loses any of that" with scenarios {
  with_site(radar_rule, radar_site, () => {
    expect plan_for("old/lost old old/", "--space 20") == """
      Rescue plan
        save old (already broken): adds 20 bytes in 1 file
        save old/ (already broken): adds 0 bytes in 0 files
        copy 20 bytes in 1 file
      """
    expect plan_for("old", "--space 0") == """
      Rescue plan
        leave old (already broken): needs 20 bytes of space
        copy 0 bytes in 0 files
      """
  })
}

test "a plan says if the survey is incomplete" with scenarios {
  with_site(radar_rule, unlisted_site, () => {
    expect plan_for("flood", "--space 1TB") == """
      Rescue plan, but the survey is incomplete
        save flood: adds 20 bytes in 1 file
        copy 20 bytes in 1 file
      """
  })
}

test "a study is left out if it would make one that was named before it late" with scenarios {
  with_files(staggered_rules, [("gfs/a/t2m", 100), ("nam/b/t2m", 21), ("nam/c/t2m", 20)], () => {
    expect plan_for("gfs/a nam/b nam/c", "--rate 1") == """
      Rescue plan
        save gfs/a: adds 100 bytes in 1 file
        leave nam/b: needs 2 bytes a second
        save nam/c: adds 20 bytes in 1 file
        copy 120 bytes in 2 files, done by 2030-01-08 00:01
      """
  })
}

test "a study that's left out is told just the limits that fall short" with scenarios {
  with_files(staggered_rules, [("nam/a/t2m", 241), ("gfs/b/t2m", 201), ("gfs/c/t2m", 5)], () => {
    expect plan_for("nam/a gfs/b gfs/c", "--space 200 --rate 2") == """
      Rescue plan
        leave nam/a: needs 241 bytes of space and 5 bytes a second
        leave gfs/b: needs 201 bytes of space
        save gfs/c: adds 5 bytes in 1 file
        copy 5 bytes in 1 file, done by 2030-01-08 00:00
      """
  })
}

test "a hard link that goes sooner takes no more space, but needs its file sooner" with scenarios {
  with_site(staggered_rules, hard_linked_site, () => {
    expect plan_for("gfs/a nam/b", "--space 100 --rate 1")
      .contains("leave nam/b: needs 2 bytes a second\n")
    expect plan_for("gfs/a nam/b", "--space 100 --rate 2")
      .contains("save nam/b: adds 0 bytes in 0 files\n")
  })
}

test "the end of copying is rounded up, however little it's past the minute" with scenarios {
  with_site(radar_rule, radar_site, () => {
    expect plan_for("calm", "--rate 1").ends_with("0 files, done by 2030-01-07 23:59")
    expect plan_for("flood", "--rate 1000000TB").ends_with("1 file, done by 2030-01-08 00:00")
  })
}

test "--files lists each path once, by when it goes and then by its bytes" with scenarios {
  files = [
    ("gfs/a/sub/t2m", 5),
    ("gfs/a/sub.idx", 2),
    ("gfs/a/two\nlines", 0),
    ("gfs/b/t2m", 14),
    ("nam/t00z.grib", 5),
    ("nam/t12z.grib", 7),
    ("nam/notes", 12),
  ]
  with_files(`clean gfs/* at "30 6 * * *" age 7d` + "\n{nam_rule}", files, () => {
    arguments = "gfs/a gfs/b nam gfs/a/sub --space 20"
    report = dangle(arguments, at: "23:59").stdout
    expect report.contains("leave gfs/b: needs 21 bytes of space")
    list =
      "nam/t00z.grib|gfs/a|gfs/a/sub|gfs/a/sub.idx|gfs/a/sub/t2m|gfs/a/two\nlines|nam/t12z.grib|"
    expect dangle("{arguments} --files", at: "23:59")
      == CommandResult { exit_code: 1, stdout: list.replace("|", "\0"), stderr: report }
  })
}

test "--files alone asks for a plan, whose list may be empty" with scenarios {
  with_files("clean gsf/* at @daily age 7d", [("gfs/a/t2m", 5)], () => {
    outcome = dangle("gfs/a --files", at: "23:59")
    expect outcome.exit_code == 4 and outcome.stdout == ""
    expect outcome.stderr.contains("line 1 matches nothing")
    expect outcome.stderr.ends_with("\nRescue plan\n  copy 0 bytes in 0 files\n")
  })
}

test "%% in a run's path is a percent sign, whatever follows it" with scenarios {
  with_site(
    "run goes/%%J%Y%j at @daily\n{goes_rule}",
    () => goes_site("%J"),
    () => {
      expect dangle("goes/%J2030005", at: "15:00") == CommandResult {
        exit_code: 1,
        stdout: """
          1 study, played from 2030-01-07 15:00 UTC through 2030-02-18

          Sat 2030-01-12
            goes/%J2030005
              2030-01-12 00:00 line 2 removes goes/%J2030005
              preserve 5 bytes in 1 file

          In all, preserve 5 bytes in 1 file

          """,
      }
    },
  )
}

test "a cleanup can list every forecast hour" with scenarios {
  files = [("gfs/a/f000", 1), ("gfs/a/f384", 2), ("gfs/a/f385", 4)]
  with_files("clean gfs/*/f{number_choices(0, 384, 1, 3)} at @daily age 3d", files, () => {
    expect dangle("gfs/a --list", at: "15:00") == CommandResult {
      exit_code: 1,
      stdout: """
        1 study, played from 2030-01-07 15:00 UTC through 2030-02-18

        Tue 2030-01-08
          gfs/a
            2030-01-08 00:00 line 1 removes gfs/a/f000
            2030-01-08 00:00 line 1 removes gfs/a/f384
            preserve 3 bytes in 2 files

        In all, preserve 3 bytes in 2 files

        """,
    }
  })
}

test "a repeated study is shown once, but another spelling is another study" with scenarios {
  with_files("clean fog/* at @daily age 3d", [("fog/t2m", 4), ("kept/notes", 1)], () => {
    expect dangle("fog kept fog fog/ kept", at: "15:00") == CommandResult {
      exit_code: 1,
      stdout: """
        3 studies, played from 2030-01-07 15:00 UTC through 2030-02-18

        Tue 2030-01-08
          fog
            2030-01-08 00:00 line 1 removes fog/t2m
            preserve 4 bytes in 1 file
          fog/
            2030-01-08 00:00 line 1 removes fog/t2m
            preserve 4 bytes in 1 file

        Safe through 2030-02-18
          kept

        In all, preserve 4 bytes in 1 file

        """,
    }
  })
}

type RadarStudy = hail | flood | old | calm

test "naming a study again changes nothing that's printed" (drawn: [RadarStudy; 5]) with scenarios {
  names = drawn.map(study => "{study.name}")
  var firsts = List<Text>()
  for name in names { firsts.push_unique(name) }
  with_site(radar_rule, radar_site, () => {
    for options in ["", "--list --space 1kB --files"] {
      expect dangle("{names.join(" ")} {options}") == dangle("{firsts.join(" ")} {options}")
    }
  })
}
