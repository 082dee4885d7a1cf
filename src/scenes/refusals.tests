// Bad input, which is refused with exit code 2. src/rules.tests has each mistake in a line of
// rules.
import server/scenarios { CommandResult, run_command, write_file }
import ../disks { make_folder }
import ../main { dangle, with_files, with_site }
import ./sites {
  gfs_rule, goes_rule, goes_site, number_choices, one_run_site, radar_rule, radar_site,
}

fn refusal(message: Str) -> CommandResult {
  CommandResult { exit_code: 2, stderr: "dangle: {message}\n" }
}

test "bad input is refused with 2" with scenarios {
  with_site(
    "",
    () => make_folder("calm"),
    () => {
      expect dangle("nothing") == refusal("nothing: no such file or folder")
      expect run_command("nothing calm") == refusal("nothing: no such file or folder")
      expect dangle("calm --days 3000000") == refusal("--days goes past the year 9999")
      expect run_command("rules calm --now soon")
        == refusal("--now takes a time such as 2027-01-07T12:00")
      expect dangle("").exit_code == 2 and dangle("calm --days=-1").exit_code == 2
      write_file("rules", "run rules/%d at @daily")
      expect dangle("calm") == refusal("rules:1: /here/rules is in the run's way")
      write_file("rules", "\nclean x keep 1")
      expect dangle("calm") == refusal("rules:2: `at` is missing")
    },
  )
}

test "one study that isn't there is refused, with no report of the others" with scenarios {
  with_files(gfs_rule, [("gfs/a/t2m", 5), ("cases/fog/notes", 5)], () => {
    expect dangle("gfs/a cases/fgo", at: "15:00") == refusal("cases/fgo: no such file or folder")
  })
}

test "a bad size is refused by the name of its option" with scenarios {
  option = each("--space", "--rate")
  with_site(radar_rule, radar_site, () => {
    for size in ["500G", "1000001TB", "-1", "''", ""] {
      outcome = dangle("hail {option} {size}")
      expect outcome.exit_code == 2 and outcome.stdout == "" and outcome.stderr.contains(option)
    }

    expect dangle("hail --rate 0.5") == refusal("--rate is under 1 byte")
  })
}

test "a bad pattern to ignore is refused by the name of its option" with scenarios {
  with_site(radar_rule, radar_site, () => {
    for pattern in ["a/*.idx", "", `{a,b}`.repeat(14), `{1..3}`] {
      outcome = dangle("hail --ignore '*.idx' --ignore '{pattern}'")
      expect outcome.exit_code == 2 and outcome.stdout == "" and outcome.stderr.contains("--ignore")
    }
  })
}

test "rules with no cleanup and no run are refused" with scenarios {
  with_site(each("", "\n", "zone UTC\n# clean gfs/20* at @daily age 7d\n"), one_run_site, () => {
    expect dangle("gfs/20300101", at: "15:00")
      == refusal("rules: no rules: expected a `clean` line or a `run` line")
  })
}

test "a cleanup with too many choices is told the limit" with scenarios {
  most = number_choices(0, 9, 1, 1).repeat(4)
  with_files("clean gfs/*/\{f{most},x\} at @daily age 3d", [("gfs/a/f0000", 1)], () => {
    expect dangle("gfs/a", at: "15:00") == refusal("rules:1: the pattern has over 10,000 choices")
  })
}

test "a width, an unknown field or a lone % in a run's path is refused" with scenarios {
  field = each("%03j", "%J", "%Q", "%")
  run = "run goes/%Y{field} at @daily"
  (text, line) = each(("{run}\n{goes_rule}", 1), ("{goes_rule}\n{run}", 2))
  with_site(
    text,
    () => goes_site(),
    () => {
      expect dangle("goes/2030005", at: "15:00")
        == refusal("rules:{line}: `{field}` isn't a field that a run's path can have")
    },
  )
}

test "braces and wildcards in a run's path are refused" with scenarios {
  path = each(`wrf/%H/{t2m,wind}`, "wrf/%H/*")
  with_files("run {path} at '0 0,12 * * *' as file", [("wrf/00/t2m", 4)], () => {
    expect dangle("wrf/00", at: "15:00")
      == refusal(`rules:1: a run's path can't have *, ?, [ or {: each path needs its own line`)
  })
}

test "a run that finds a file for its folder is refused" with scenarios {
  with_files("run nam/t%Hz.grib at @daily", [("nam/t00z.grib", 5)], () => {
    expect dangle("nam", at: "15:00") == refusal("rules:1: /here/nam/t00z.grib is in the run's way")
  })
}
