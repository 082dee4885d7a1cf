// What --ignore leaves out, and what it mustn't hide.
import server/scenarios { CommandResult, write_file }
import ../disks { make_file, make_link }
import ../main { dangle, with_files, with_site }
import ./sites {
  gfs_rule, hard_linked_site, locked_site, model_rules, model_site, number_choices, radar_rule,
  radar_site, skewed_site, staggered_rules,
}

const index_rules = """
  clean gfs/*/*.idx at @daily age 1d
  clean gfs/* at "0 6 * * *" age 7d
  """

test "an ignored file isn't a loss, but still makes its folder new as it goes" with scenarios {
  with_files(index_rules, [("gfs/a/t2m", 5), ("gfs/a/t2m.idx", 4)], () => {
    expect dangle("gfs/a --list --ignore '*.idx'", at: "15:00") == CommandResult {
      exit_code: 1,
      stdout: """
        1 study, played from 2030-01-07 15:00 UTC through 2030-02-18

        Tue 2030-01-15
          gfs/a
            2030-01-15 06:00 line 2 removes gfs/a
            2030-01-15 06:00 line 2 removes gfs/a/t2m
            preserve 5 bytes in 1 file

        In all, preserve 5 bytes in 1 file

        """,
    }
  })
}

test "a part of a name ignores nothing" with scenarios {
  with_files(index_rules, [("gfs/a/t2m", 5), ("gfs/a/t2m.idx", 4)], () => {
    expect dangle("gfs/a --ignore idx", at: "15:00") == CommandResult {
      exit_code: 1,
      stdout: """
        1 study, played from 2030-01-07 15:00 UTC through 2030-02-18

        Tue 2030-01-08
          gfs/a
            2030-01-08 00:00 line 1 removes gfs/a/t2m.idx
            preserve 9 bytes in 2 files

        In all, preserve 9 bytes in 2 files

        """,
    }
  })
}

test "--ignore can list every member at every hour" with scenarios {
  files = [
    ("gefs/a/m01.f000", 1),
    ("gefs/a/m30.f384", 2),
    ("gefs/a/m30.f001", 4),
    ("gefs/a/m31.f000", 8),
  ]
  with_files("clean gefs/*/* at @daily age 3d", files, () => {
    pattern = "m{number_choices(1, 30, 1, 2)}.f{number_choices(0, 384, 3, 3)}"
    expect dangle("gefs/a --list --ignore '{pattern}'", at: "15:00") == CommandResult {
      exit_code: 1,
      stdout: """
        1 study, played from 2030-01-07 15:00 UTC through 2030-02-18

        Tue 2030-01-08
          gefs/a
            2030-01-08 00:00 line 1 removes gefs/a/m30.f001
            2030-01-08 00:00 line 1 removes gefs/a/m31.f000
            preserve 12 bytes in 2 files

        In all, preserve 12 bytes in 2 files

        """,
    }
  })
}

test "each hard link is ignored by its own name" with scenarios {
  with_site(staggered_rules, hard_linked_site, () => {
    for (ignored, list) in [("a", "nam/b\0"), ("b", "gfs/a\0")] {
      outcome = dangle("gfs nam --files --ignore {ignored}")
      expect outcome.stdout == list and outcome.stderr.contains("In all, preserve 100 bytes")
    }
  })
}

fn edited_site() {
  make_file("fog/notes", 6)
  make_file("fog/.notes.swp", 4)
  if each(false, true) { make_link("fog/.#notes.swp", "me@desk.1234") }
}

test "a study is safe if only ignored things go or dangle" with scenarios {
  with_site("clean fog/*.swp at @daily age 1d hidden yes", edited_site, () => {
    expect dangle("fog", at: "15:00").exit_code == 1
    expect dangle("fog --ignore '*.swp'", at: "15:00") == CommandResult {
      exit_code: 0,
      stdout: """
        1 study, played from 2030-01-07 15:00 UTC through 2030-02-18

        Safe through 2030-02-18
          fog

        In all, preserve 0 bytes in 0 files

        """,
    }
  })
}

test "ignored things are left out of a plan and of its list" with scenarios {
  files = [
    ("gfs/a/t2m", 5),
    ("gfs/a/t2m.idx", 4),
    ("gfs/a/scratch/plot", 14),
    ("gfs/b/wind", 7),
    ("gfs/b/core.7", 7),
  ]
  with_files(gfs_rule, files, () => {
    arguments = `gfs/a gfs/b --ignore '*.idx' --ignore '{scratch,cor?.[0-9]}'`
    report = """
      2 studies, played from 2030-01-07 15:00 UTC through 2030-02-18

      Tue 2030-01-08
        gfs/a
          2030-01-08 00:00 line 1 removes gfs/a
          preserve 5 bytes in 1 file
        gfs/b
          2030-01-08 00:00 line 1 removes gfs/b
          preserve 7 bytes in 1 file

      In all, preserve 12 bytes in 2 files

      Rescue plan
        save gfs/a: adds 5 bytes in 1 file
        save gfs/b: adds 7 bytes in 1 file
        copy 12 bytes in 2 files

      """
    expect dangle("{arguments} --space 12", at: "15:00")
      == CommandResult { exit_code: 1, stdout: report }

    list = "gfs/a\0gfs/a/t2m\0gfs/b\0gfs/b/wind\0"
    expect dangle("{arguments} --files", at: "15:00")
      == CommandResult { exit_code: 1, stdout: list, stderr: report }
  })
}

test "an ignored file still counts among the newest" with scenarios {
  files = [("nam/f1", 5), ("nam/f2", 7), ("nam/f2.idx", 4)]
  with_files("clean nam/* at @daily keep 2 by name", files, () => {
    expect dangle("nam --list --ignore '*.idx'", at: "15:00") == CommandResult {
      exit_code: 1,
      stdout: """
        1 study, played from 2030-01-07 15:00 UTC through 2030-02-18

        Tue 2030-01-08
          nam
            2030-01-08 00:00 line 1 removes nam/f1
            preserve 5 bytes in 1 file

        Check these rules
          line 1 keeps the newest, but matches no run that's to come

        In all, preserve 5 bytes in 1 file

        """,
    }
  })
}

test "an ignored file's future date is still flagged" with scenarios {
  with_site("clean calm/notes at @daily keep 1", skewed_site, () => {
    expect dangle("radar --ignore b").stdout.contains("radar/b is dated 2030-02-01 00:00")
  })
}

test "an ignored folder that can't be read is a gap only if a rule looks in it" with scenarios {
  with_site(radar_rule, locked_site, () => {
    arguments = `. --ignore '{radar,hail,flood,old}'`
    outcome = dangle(arguments)
    expect outcome.exit_code == 3 and outcome.stdout.contains("\n  radar: access is denied\n")
    write_file("rules", "clean calm/* at @daily age 200y")
    expect dangle(arguments).exit_code == 0
  })
}

fn latest_site() {
  model_site()
  make_link("today/t2m", "../gfs/latest/t2m.grib")
}

test "an ignored link on the way to data still breaks a study, and is rescued" with scenarios {
  with_site(model_rules, latest_site, () => {
    outcome = dangle("today --days 1 --files --ignore latest")
    expect outcome.stdout == "gfs/latest\0" and outcome == dangle("today --days 1 --files")
  })
}

test "a link that dangles is judged by its own name, and not by the missing one" with scenarios {
  with_site(radar_rule, radar_site, () => {
    expect dangle("old --ignore gone") == dangle("old")
    expect dangle("old --ignore lost").stdout.contains("Tue 2030-01-15\n  old\n")
  })
}
