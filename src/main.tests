// These tests run the real main on a simulated machine.
import server/scenarios { CommandResult, main_host, run_command, write_file }
import ./disks { make_file, make_link, set_modified }
import ./scenes/sites {
  goes_rule, goes_site, nam_rule, number_choices, radar_rule, radar_site, skewed_site, wrf_rule,
}

// Runs `scene` on a machine with these rules, and with the files that `build` makes.
pub fn with_site(text: Str, build: fn() fails io.Error, scene: fn()) {
  scenarios.run(main, autostart: false, files: [("rules", text)], () => {
    main_host().run_function(() => build() catch e { panic("{e}") })
    scene()
  })
}

// Runs `scene` on a machine that has files of these sizes.
pub fn with_files(text: Str, files: [(Str, Int)], scene: fn()) {
  with_site(text, () => for (path, bytes) in files { make_file(path, bytes) }, scene)
}

// Runs the command with those rules, as if at this time on January 7, 2030.
pub fn dangle(arguments: Str, at: Str = "12:00") -> CommandResult {
  run_command("--now 2030-01-07T{at} rules {arguments}")
}

test "the calendar is in order of days, and a shared file counts once in all" with scenarios {
  with_site(radar_rule, radar_site, () => {
    expect dangle("calm flood hail old") == CommandResult {
      exit_code: 1,
      stdout: """
        4 studies, played from 2030-01-07 12:00 UTC through 2030-02-18

        Already broken
          old
            radar/gone is missing (via old/lost)
            2030-01-15 02:30 line 1 removes radar/b (via old/scan)
            preserve 20 bytes in 1 file

        Fri 2030-01-11
          hail
            2030-01-11 02:30 line 1 removes radar/a (via hail/second)
            preserve 1,520 bytes (1.5 kB) in 2 files

        Tue 2030-01-15
          flood
            2030-01-15 02:30 line 1 removes radar/b (via flood/scan)
            preserve 20 bytes in 1 file

        Safe through 2030-02-18
          calm

        In all, preserve 1,520 bytes (1.5 kB) in 2 files

        """,
    }
  })
}

test "--list shows every loss" with scenarios {
  with_site(radar_rule, radar_site, () => {
    expect dangle("--list hail").stdout.contains("""
          2030-01-11 02:30 line 1 removes radar/a (via hail/second)
          2030-01-15 02:30 line 1 removes radar/b (via hail/first)
      """)
    expect dangle("--list old").stdout.contains("""
          radar/gone is missing (via old/lost)
          2030-01-15 02:30 line 1 removes radar/b (via old/scan)
      """)
  })
}

test "all of the last day is played, and no more" with scenarios {
  with_site(radar_rule, radar_site, () => {
    expect dangle("--days 3 hail").exit_code == 0
    expect dangle("--days 4 hail").exit_code == 1
    write_file("rules", `clean radar/* at "59 23 * * *" age 1d`)
    expect dangle("--days 0 hail").exit_code == 1
    write_file("rules", `clean radar/* at @midnight age 1d`)
    expect dangle("--days 0 hail").exit_code == 0
  })
}

test "future dates are flagged, and aged as they stand" with scenarios {
  with_site(radar_rule, skewed_site, () => {
    calendar = dangle("hail").stdout
    expect calendar.contains("Mon 2030-02-11\n  hail\n")
    expect calendar.contains("""
      Dated in the future
        radar/a is dated after the year 9999, and stays through 2030-02-18
        radar/b is dated 2030-02-01 00:00, and line 1 removes it on 2030-02-11

      In all
      """)
  })
}

fn linked_rules_site() {
  radar_site()
  make_link("etc/rules", "../rules")
  make_file("etc/radar/decoy")
}

test "rules mean the same through a link in another folder" with scenarios {
  with_site(radar_rule, linked_rules_site, () => {
    outcome = run_command("--now 2030-01-07T12:00 etc/rules hail")
    expect outcome.exit_code == 1 and outcome == dangle("hail")
  })
}

fn nam_site() {
  make_file("nam/t00z.grib", 5)
  make_file("nam/t12z.grib", 7)
  make_file("nam/notes", 12)
}

test "a study breaks when a run replaces its file, unless a cleanup is first" with scenarios {
  (cleanup, first) =
    each(("", "02:00 line 1"), ("clean nam/t00z.grib at @daily age 1d", "00:00 line 2"))
  with_site("{nam_rule}\n{cleanup}", nam_site, () => {
    expect dangle("nam --list", at: "15:00") == CommandResult {
      exit_code: 1,
      stdout: """
        1 study, played from 2030-01-07 15:00 UTC through 2030-02-18

        Tue 2030-01-08
          nam
            2030-01-08 {first} removes nam/t00z.grib
            2030-01-08 14:00 line 1 removes nam/t12z.grib
            preserve 12 bytes in 2 files

        In all, preserve 12 bytes in 2 files

        """,
    }
  })
}

test "replacing a file makes its folder new, and reusing a folder removes nothing" with scenarios {
  text = """
    run nam/out.grib at @daily as file
    run nam/static at @daily
    clean nam/ at "30 6 * * *" age 2d
    """
  with_site(
    text,
    () => {
      make_file("nam/out.grib", 5)
      make_file("nam/static/terrain", 6)
    },
    () => {
      expect dangle("nam/static", at: "15:00") == CommandResult {
        exit_code: 0,
        stdout: """
          1 study, played from 2030-01-07 15:00 UTC through 2030-02-18

          Safe through 2030-02-18
            nam/static

          In all, preserve 0 bytes in 0 files

          """,
      }
    },
  )
}

fn wrf_site() {
  for hour in ["00", "12"] {
    make_file("wrf/{hour}/out", 5)
    set_modified("wrf/{hour}/out", "2030-01-07 00:00")
  }

  make_link("wrf/latest", "12")
  make_link("cases/a/out", "../../wrf/00/out")
  make_link("cases/b/out", "../../wrf/12/out")
}

test "a run replaces a file that it only comes to once a link has moved" with scenarios {
  with_site(
    "{wrf_rule}\nrun wrf/latest/maps/rain at @daily as file",
    () => {
      wrf_site()
      make_file("flood/rain")
      make_link("wrf/00/maps", "../../flood")
    },
    () => {
      outcome = dangle("flood")
      expect outcome.exit_code == 1
      expect outcome.stdout.contains("2030-01-08 00:00 line 2 removes flood/rain\n")
    },
  )
}

test "a cleanup through a moving link cleans the run that it leads to then" with scenarios {
  with_site(wrf_rule + "\n" + `clean wrf/latest/* at "30 6 * * *" age 1d`, wrf_site, () => {
    expect dangle("cases/a cases/b") == CommandResult {
      exit_code: 1,
      stdout: """
        2 studies, played from 2030-01-07 12:00 UTC through 2030-02-18

        Tue 2030-01-08
          cases/a
            2030-01-08 06:30 line 2 removes wrf/00/out (via cases/a/out)
            preserve 5 bytes in 1 file

        Safe through 2030-02-18
          cases/b

        In all, preserve 5 bytes in 1 file

        """,
    }
  })
}

test "%% in a run's path is a percent sign, whatever follows it" with scenarios {
  with_site(
    "run goes/%%J%Y%j at @daily\n{goes_rule}",
    () => goes_site("%J"),
    () => {
      expect dangle("goes/%J2030005", at: "15:00") == CommandResult {
        exit_code: 1,
        stdout: """
          1 study, played from 2030-01-07 15:00 UTC through 2030-02-18

          Sat 2030-01-12
            goes/%J2030005
              2030-01-12 00:00 line 2 removes goes/%J2030005
              preserve 5 bytes in 1 file

          In all, preserve 5 bytes in 1 file

          """,
      }
    },
  )
}

test "a cleanup can list every forecast hour" with scenarios {
  files = [("gfs/a/f000", 1), ("gfs/a/f384", 2), ("gfs/a/f385", 4)]
  with_files("clean gfs/*/f{number_choices(0, 384, 1, 3)} at @daily age 3d", files, () => {
    expect dangle("gfs/a --list", at: "15:00") == CommandResult {
      exit_code: 1,
      stdout: """
        1 study, played from 2030-01-07 15:00 UTC through 2030-02-18

        Tue 2030-01-08
          gfs/a
            2030-01-08 00:00 line 1 removes gfs/a/f000
            2030-01-08 00:00 line 1 removes gfs/a/f384
            preserve 3 bytes in 2 files

        In all, preserve 3 bytes in 2 files

        """,
    }
  })
}

test "a repeated study is shown once, but another spelling is another study" with scenarios {
  with_files("clean fog/* at @daily age 3d", [("fog/t2m", 4), ("kept/notes", 1)], () => {
    expect dangle("fog kept fog fog/ kept", at: "15:00") == CommandResult {
      exit_code: 1,
      stdout: """
        3 studies, played from 2030-01-07 15:00 UTC through 2030-02-18

        Tue 2030-01-08
          fog
            2030-01-08 00:00 line 1 removes fog/t2m
            preserve 4 bytes in 1 file
          fog/
            2030-01-08 00:00 line 1 removes fog/t2m
            preserve 4 bytes in 1 file

        Safe through 2030-02-18
          kept

        In all, preserve 4 bytes in 1 file

        """,
    }
  })
}

type RadarStudy = hail | flood | old | calm

test "naming a study again changes nothing that's printed" (drawn: [RadarStudy; 5]) with scenarios {
  names = drawn.map(study => "{study.name}")
  var firsts = List<Text>()
  for name in names { firsts.push_unique(name) }
  with_site(radar_rule, radar_site, () => {
    for options in ["", "--list --space 1kB --files"] {
      expect dangle("{names.join(" ")} {options}") == dangle("{firsts.join(" ")} {options}")
    }
  })
}
