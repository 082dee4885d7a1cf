// What the runs and cleanups in a rules file remove, and when.
import server/scenarios { CommandResult, run_command }
import ../disks { make_file, make_link, set_modified }
import ../main { dangle, with_files, with_site }
import ./sites { goes_rule, goes_site, nam_rule, number_choices, radar_rule, radar_site }

fn linked_rules_site() {
  radar_site()
  make_link("etc/rules", "../rules")
  make_file("etc/radar/decoy")
}

test "rules mean the same through a link in another folder" with scenarios {
  with_site(radar_rule, linked_rules_site, () => {
    outcome = run_command("--now 2030-01-07T12:00 etc/rules hail")
    expect outcome.exit_code == 1 and outcome == dangle("hail")
  })
}

test "a zone covers only the lines below it" with scenarios {
  text = """
    clean nam/* at "0 6 * * *" age 7d
    zone Asia/Tokyo
    clean gfs/* at "0 6 * * *" age 7d
    """
  with_files(text, [("nam/a/t2m", 4), ("gfs/a/t2m", 5)], () => {
    expect dangle("nam/a gfs/a", at: "15:00") == CommandResult {
      exit_code: 1,
      stdout: """
        2 studies, played from 2030-01-07 15:00 UTC through 2030-02-18

        Mon 2030-01-07
          gfs/a
            2030-01-07 21:00 line 3 removes gfs/a
            preserve 5 bytes in 1 file

        Tue 2030-01-08
          nam/a
            2030-01-08 06:00 line 1 removes nam/a
            preserve 4 bytes in 1 file

        In all, preserve 9 bytes in 2 files

        """,
    }
  })
}

test "two stars find files at any depth, but not in a hidden folder" with scenarios {
  files = [("gfs/a/t2m", 5), ("gfs/a/upper/500/wind", 4), ("gfs/a/.cache/plot", 7)]
  with_files("clean gfs/** at @daily age 1d only files", files, () => {
    expect dangle("gfs/a --list", at: "15:00") == CommandResult {
      exit_code: 1,
      stdout: """
        1 study, played from 2030-01-07 15:00 UTC through 2030-02-18

        Tue 2030-01-08
          gfs/a
            2030-01-08 00:00 line 1 removes gfs/a/t2m
            2030-01-08 00:00 line 1 removes gfs/a/upper/500/wind
            preserve 9 bytes in 2 files

        In all, preserve 9 bytes in 2 files

        """,
    }
  })
}

test "a cleanup can list every forecast hour" with scenarios {
  files = [("gfs/a/f000", 1), ("gfs/a/f384", 2), ("gfs/a/f385", 4)]
  with_files("clean gfs/*/f{number_choices(0, 384, 1, 3)} at @daily age 3d", files, () => {
    expect dangle("gfs/a --list", at: "15:00") == CommandResult {
      exit_code: 1,
      stdout: """
        1 study, played from 2030-01-07 15:00 UTC through 2030-02-18

        Tue 2030-01-08
          gfs/a
            2030-01-08 00:00 line 1 removes gfs/a/f000
            2030-01-08 00:00 line 1 removes gfs/a/f384
            preserve 3 bytes in 2 files

        In all, preserve 3 bytes in 2 files

        """,
    }
  })
}

test "what's due at the start has happened, and a run lands before a cleanup" with scenarios {
  text = """
    clean gfs/* at "0 15 * * *" keep 1 by name
    run gfs/%Y%m%d at "0 15 * * *"
    """
  with_files(text, [("gfs/20300106/t2m", 4), ("gfs/20300107/t2m", 5)], () => {
    expect dangle("gfs/20300106 gfs/20300107", at: "15:00") == CommandResult {
      exit_code: 1,
      stdout: """
        2 studies, played from 2030-01-07 15:00 UTC through 2030-02-18

        Tue 2030-01-08
          gfs/20300106
            2030-01-08 15:00 line 1 removes gfs/20300106
            preserve 4 bytes in 1 file
          gfs/20300107
            2030-01-08 15:00 line 1 removes gfs/20300107
            preserve 5 bytes in 1 file

        In all, preserve 9 bytes in 2 files

        """,
    }
  })
}

test "the folder of a new month counts among the newest" with scenarios {
  text = """
    run gfs/%Y%m/%d at @daily
    clean gfs/* at "30 6 * * *" keep 2 by name only folders
    """
  files = [("gfs/202912/31/t2m", 4), ("gfs/203001/07/t2m", 5), ("gfs/notes", 7)]
  with_files(text, files, () => {
    expect dangle("gfs/202912 gfs/203001", at: "15:00") == CommandResult {
      exit_code: 1,
      stdout: """
        2 studies, played from 2030-01-07 15:00 UTC through 2030-02-18

        Fri 2030-02-01
          gfs/202912
            2030-02-01 06:30 line 2 removes gfs/202912
            preserve 4 bytes in 1 file

        Safe through 2030-02-18
          gfs/203001

        In all, preserve 4 bytes in 1 file

        """,
    }
  })
}

test "%% in a run's path is a percent sign, whatever follows it" with scenarios {
  with_site(
    "run goes/%%J%Y%j at @daily\n{goes_rule}",
    () => goes_site("%J"),
    () => {
      expect dangle("goes/%J2030005", at: "15:00") == CommandResult {
        exit_code: 1,
        stdout: """
          1 study, played from 2030-01-07 15:00 UTC through 2030-02-18

          Sat 2030-01-12
            goes/%J2030005
              2030-01-12 00:00 line 2 removes goes/%J2030005
              preserve 5 bytes in 1 file

          In all, preserve 5 bytes in 1 file

          """,
      }
    },
  )
}

fn nam_site() {
  make_file("nam/t00z.grib", 5)
  make_file("nam/t12z.grib", 7)
  make_file("nam/notes", 12)
}

test "a study breaks when a run replaces its file, unless a cleanup is first" with scenarios {
  (cleanup, first) =
    each(("", "02:00 line 1"), ("clean nam/t00z.grib at @daily age 1d", "00:00 line 2"))
  with_site("{nam_rule}\n{cleanup}", nam_site, () => {
    expect dangle("nam --list", at: "15:00") == CommandResult {
      exit_code: 1,
      stdout: """
        1 study, played from 2030-01-07 15:00 UTC through 2030-02-18

        Tue 2030-01-08
          nam
            2030-01-08 {first} removes nam/t00z.grib
            2030-01-08 14:00 line 1 removes nam/t12z.grib
            preserve 12 bytes in 2 files

        In all, preserve 12 bytes in 2 files

        """,
    }
  })
}

test "replacing a file makes its folder new, and reusing a folder removes nothing" with scenarios {
  text = """
    run nam/out.grib at @daily as file
    run nam/static at @daily
    clean nam/ at "30 6 * * *" age 2d
    """
  with_site(
    text,
    () => {
      make_file("nam/out.grib", 5)
      make_file("nam/static/terrain", 6)
    },
    () => {
      expect dangle("nam/static", at: "15:00") == CommandResult {
        exit_code: 0,
        stdout: """
          1 study, played from 2030-01-07 15:00 UTC through 2030-02-18

          Safe through 2030-02-18
            nam/static

          In all, preserve 0 bytes in 0 files

          """,
      }
    },
  )
}

const wrf_rule = `run wrf/%H at "0 */12 * * *" latest wrf/latest`

fn wrf_site() {
  for hour in ["00", "12"] {
    make_file("wrf/{hour}/out", 5)
    set_modified("wrf/{hour}/out", "2030-01-07 00:00")
  }

  make_link("wrf/latest", "12")
  make_link("cases/a/out", "../../wrf/00/out")
  make_link("cases/b/out", "../../wrf/12/out")
}

test "a run replaces a file that it only comes to once a link has moved" with scenarios {
  with_site(
    "{wrf_rule}\nrun wrf/latest/maps/rain at @daily as file",
    () => {
      wrf_site()
      make_file("flood/rain")
      make_link("wrf/00/maps", "../../flood")
    },
    () => {
      outcome = dangle("flood")
      expect outcome.exit_code == 1
      expect outcome.stdout.contains("2030-01-08 00:00 line 2 removes flood/rain\n")
    },
  )
}

test "a cleanup through a moving link cleans the run that it leads to then" with scenarios {
  with_site(wrf_rule + "\n" + `clean wrf/latest/* at "30 6 * * *" age 1d`, wrf_site, () => {
    expect dangle("cases/a cases/b") == CommandResult {
      exit_code: 1,
      stdout: """
        2 studies, played from 2030-01-07 12:00 UTC through 2030-02-18

        Tue 2030-01-08
          cases/a
            2030-01-08 06:30 line 2 removes wrf/00/out (via cases/a/out)
            preserve 5 bytes in 1 file

        Safe through 2030-02-18
          cases/b

        In all, preserve 5 bytes in 1 file

        """,
    }
  })
}
