// What's reported when part of the tree can't be read.
import server/scenarios
import ../disks { make_link }
import ../main { dangle, with_site }
import ./sites { locked_site, radar_rule, radar_site, unlisted_site }

test "nothing is called safe if a folder can't be read" with scenarios {
  with_site(radar_rule, locked_site, () => {
    outcome = dangle("hail")
    expect outcome.exit_code == 3 and not outcome.stdout.contains("Safe")
    expect outcome.stdout.contains("No break found, but the survey is incomplete\n  hail\n")
    expect outcome.stdout.contains("\n  radar: access is denied\n")
  })
}

test "a break is still found in a folder that can be entered but not listed" with scenarios {
  with_site(radar_rule, unlisted_site, () => {
    outcome = dangle("hail")
    expect outcome.exit_code == 3 and outcome.stdout.contains("Fri 2030-01-11\n  hail\n")
  })
}

test "a study that can't be reached doesn't hide the others" with scenarios {
  with_site("clean calm/* at @daily keep 0", locked_site, () => {
    outcome = dangle("calm radar/a")
    expect outcome.exit_code == 3 and outcome.stdout.contains("Tue 2030-01-08\n  calm\n")
    expect outcome.stdout.contains("No break found, but the survey is incomplete\n  radar/a\n")
  })
}

test "a run behind a link that can't be read is a gap, and not bad input" with scenarios {
  with_site(
    "run scans/%d at @daily\nclean calm/* at @daily keep 0",
    () => {
      make_link("scans", "radar/scans")
      locked_site()
    },
    () => {
      outcome = dangle("calm")
      expect outcome.exit_code == 3 and outcome.stdout.contains("Tue 2030-01-08\n  calm\n")
    },
  )
}

test "whichever read fails, the answer is right or says that it isn't whole" with scenarios {
  with_site(radar_rule, radar_site, () => {
    whole = dangle("calm hail")
    simulate(only: [:error], () => {
      outcome = dangle("calm hail")
      admits_gap =
        outcome.stdout.contains("Couldn't be read") and not outcome.stdout.contains("Safe")
      match outcome.exit_code {
        2 => {
          // Output can be lost after some of it was written.
          expect whole.stdout.starts_with(outcome.stdout) or admits_gap

          // Nothing can be done without these, but any other failure is only a gap.
          essentials = ["the time zone", "rules:", ".:", "/:", "standard output:"]
          expect essentials.any(name => outcome.stderr.starts_with("dangle: {name}"))
        }
        3 => expect admits_gap
        else => expect outcome == whole
      }
    })
  })
}
