// When a rule is pointed out under "Check these rules", and what that does to the exit code.
import server/scenarios { CommandResult, write_file }
import ../main { dangle, with_files, with_site }
import ./sites { model_rules, model_site, one_run_site, radar_site }

// Returns the lines under "Check these rules".
fn doubts_about(text: Str) -> List<Text> {
  write_file("rules", text)
  outcome = dangle("fog")
  expect outcome.stderr == ""
  rest = outcome.stdout.cut_text("Check these rules\n").1 else return []
  rest.cut_text("\n\n").0.lines().map(line => "{line.trim()}")
}

test "a rule that's doubted gives 4 in place of 0" with scenarios {
  with_site("clean gsf/20* at @daily age 7d", one_run_site, () => {
    expect dangle("gfs/20300101", at: "15:00") == CommandResult {
      exit_code: 4,
      stdout: """
        1 study, played from 2030-01-07 15:00 UTC through 2030-02-18

        Safe through 2030-02-18
          gfs/20300101

        Check these rules
          line 1 matches nothing

        In all, preserve 0 bytes in 0 files

        """,
    }
  })
}

test "a break still gives 1 if a rule is doubted" with scenarios {
  text = "clean gsf/20* at @daily age 7d\nclean gfs/20*/* at @daily age 7d"
  with_site(text, one_run_site, () => {
    expect dangle("gfs/20300101", at: "15:00") == CommandResult {
      exit_code: 1,
      stdout: """
        1 study, played from 2030-01-07 15:00 UTC through 2030-02-18

        Tue 2030-01-08
          gfs/20300101
            2030-01-08 00:00 line 2 removes gfs/20300101/t2m
            preserve 5 bytes in 1 file

        Check these rules
          line 1 matches nothing

        In all, preserve 5 bytes in 1 file

        """,
    }
  })
}

test "doubts about runs and cleanups are listed together" with scenarios {
  text = """
    run gsf/%Y%m%d at @daily
    clean gsf/* at @daily keep 3
    clean gfs/* at "0 0 30 2 *" age 7d
    """
  with_files(text, [("gfs/20300107/t2m", 5)], () => {
    expect dangle("gfs/20300107", at: "15:00") == CommandResult {
      exit_code: 4,
      stdout: """
        1 study, played from 2030-01-07 15:00 UTC through 2030-02-18

        Safe through 2030-02-18
          gfs/20300107

        Check these rules
          line 1 puts its runs in a folder that isn't there
          line 2 matches nothing that's there now, only runs to come
          line 3 is at a time that never comes

        In all, preserve 0 bytes in 0 files

        """,
    }
  })
}

test "rules that look mistyped are pointed out" with scenarios {
  text = """
    clean raddar/* at @daily age 10d
    clean radar/? at @daily keep 5
    clean radar/* at @daily keep 5
    clean radar/scan-* at @daily keep 5
    run radar/scan-%j at @daily as file
    """
  with_site(text, radar_site, () => {
    expect dangle("hail").stdout.contains("""
      Check these rules
        line 1 matches nothing
        line 2 keeps the newest, but matches no run that's to come
        line 4 matches nothing that's there now, only runs to come

      In all
      """)
  })
}

test "a run with the same slip doesn't vouch for a cleanup" with scenarios {
  with_site("", model_site, () => {
    expect doubts_about(model_rules).is_empty()
    expect doubts_about(model_rules.replace("gfs/", "gsf/")) == [
      "line 1 puts its runs in a folder that isn't there",
      "line 2 matches nothing that's there now, only runs to come",
    ]
  })
}

test "a slip in a run's line alone is pointed out" with scenarios {
  with_site("", model_site, () => {
    expect doubts_about(model_rules.replace("gfs/latest", "gfs/lastest"))
      == ["line 1 has a `latest` link that isn't there"]
    for path in ["gsf/%d", "gfs/deep/run.%d/%H", "gsf/current"] {
      expect doubts_about("run {path} at @daily")
        == ["line 1 puts its runs in a folder that isn't there"]
    }

    for path in ["%d", "gfs/run.%d/surface/%H", "gfs/current", "current"] {
      expect doubts_about("run {path} at @daily").is_empty()
    }
  })
}

test "a time that never comes is pointed out, and one that's only far off isn't" with scenarios {
  with_site("", model_site, () => {
    expect doubts_about(model_rules.replace("30 6 * * *", "0 0 30 2 *"))
      == ["line 2 is at a time that never comes"]
    expect doubts_about(`run gfs/%d at "0 0 31 4 *"`) == ["line 1 is at a time that never comes"]
    expect doubts_about(model_rules.replace("30 6 * * *", "0 0 29 2 *")).is_empty()
  })
}

test "a latest link doesn't pass for the runs that a cleanup counts" with scenarios {
  with_site("", model_site, () => {
    expect doubts_about("run %Y%m%d at @daily latest gfs/latest\nclean gfs/* at @daily keep 7")
      == ["line 2 keeps the newest, but matches no run that's to come"]
  })
}

test "a cleanup isn't doubted for relying on a link that goes" with scenarios {
  with_site("", model_site, () => {
    for others in [model_rules, "clean gfs/latest at @daily age 1d", "clean gfs at @daily age 1d"] {
      for pattern in ["gfs/latest/*", "gfs/*/*"] {
        expect doubts_about("clean {pattern} at @daily age 9d\n{others}").is_empty()
      }
    }
  })
}

test "rules are doubted if their link isn't there yet, but are still played" with scenarios {
  text = """
    run wrf/%H at "0 0,12 * * *" latest wrf/latest
    clean wrf/latest/* at "30 6 * * *" age 1d
    """
  with_files(text, [("wrf/00/out", 5), ("wrf/12/out", 4)], () => {
    expect dangle("wrf/00 wrf/12", at: "15:00") == CommandResult {
      exit_code: 1,
      stdout: """
        2 studies, played from 2030-01-07 15:00 UTC through 2030-02-18

        Tue 2030-01-08
          wrf/00
            2030-01-08 06:30 line 2 removes wrf/00/out
            preserve 5 bytes in 1 file

        Safe through 2030-02-18
          wrf/12

        Check these rules
          line 1 has a `latest` link that isn't there
          line 2 matches nothing

        In all, preserve 5 bytes in 1 file

        """,
    }
  })
}

test "a run after the last day vouches for a keep rule that matches it, unplayed" with scenarios {
  warning = "Check these rules\n  line 2 keeps the newest, but matches no run that's to come\n\n"
  (path, code, doubts) = each(("gfs/%Y%m%d", 0, ""), ("gfs/gfs.%Y%m%d", 4, warning))
  with_site("run {path} at @monthly\nclean gfs/20* at @daily keep 1", one_run_site, () => {
    expect dangle("gfs/20300101 --days 7", at: "15:00") == CommandResult {
      exit_code: u8(code),
      stdout: """
        1 study, played from 2030-01-07 15:00 UTC through 2030-01-14

        Safe through 2030-01-14
          gfs/20300101

        {doubts}In all, preserve 0 bytes in 0 files

        """,
    }
  })
}

test "a run after the last day replaces nothing, and is never bad input" with scenarios {
  run = "run gfs/20300101/t2m at @monthly as {each("file", "folder")}"
  with_site("{run}\nclean gfs/*/* at @daily keep 1", one_run_site, () => {
    expect dangle("gfs/20300101 --days 7").exit_code == 0
  })
}

test "the example in README.md isn't doubted if only today is played" with scenarios {
  with_site(model_rules, model_site, () => { expect dangle("fog --days 0").exit_code == 0 })
}
