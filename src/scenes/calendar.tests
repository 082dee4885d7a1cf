// The calendar: which studies and days it shows, and in what order.
import server/scenarios { CommandResult, write_file }
import ../main { dangle, with_files, with_site }
import ./sites { radar_rule, radar_site, skewed_site }

test "the calendar is in order of days, and a shared file counts once in all" with scenarios {
  with_site(radar_rule, radar_site, () => {
    expect dangle("calm flood hail old") == CommandResult {
      exit_code: 1,
      stdout: """
        4 studies, played from 2030-01-07 12:00 UTC through 2030-02-18

        Already broken
          old
            radar/gone is missing (via old/lost)
            2030-01-15 02:30 line 1 removes radar/b (via old/scan)
            preserve 20 bytes in 1 file

        Fri 2030-01-11
          hail
            2030-01-11 02:30 line 1 removes radar/a (via hail/second)
            preserve 1,520 bytes (1.5 kB) in 2 files

        Tue 2030-01-15
          flood
            2030-01-15 02:30 line 1 removes radar/b (via flood/scan)
            preserve 20 bytes in 1 file

        Safe through 2030-02-18
          calm

        In all, preserve 1,520 bytes (1.5 kB) in 2 files

        """,
    }
  })
}

test "--list shows every loss" with scenarios {
  with_site(radar_rule, radar_site, () => {
    expect dangle("--list hail").stdout.contains("""
          2030-01-11 02:30 line 1 removes radar/a (via hail/second)
          2030-01-15 02:30 line 1 removes radar/b (via hail/first)
      """)
    expect dangle("--list old").stdout.contains("""
          radar/gone is missing (via old/lost)
          2030-01-15 02:30 line 1 removes radar/b (via old/scan)
      """)
  })
}

test "all of the last day is played, and no more" with scenarios {
  with_site(radar_rule, radar_site, () => {
    expect dangle("--days 3 hail").exit_code == 0
    expect dangle("--days 4 hail").exit_code == 1
    write_file("rules", `clean radar/* at "59 23 * * *" age 1d`)
    expect dangle("--days 0 hail").exit_code == 1
    write_file("rules", `clean radar/* at @midnight age 1d`)
    expect dangle("--days 0 hail").exit_code == 0
  })
}

test "future dates are flagged, and aged as they stand" with scenarios {
  with_site(radar_rule, skewed_site, () => {
    calendar = dangle("hail").stdout
    expect calendar.contains("Mon 2030-02-11\n  hail\n")
    expect calendar.contains("""
      Dated in the future
        radar/a is dated after the year 9999, and stays through 2030-02-18
        radar/b is dated 2030-02-01 00:00, and line 1 removes it on 2030-02-11

      In all
      """)
  })
}

test "a repeated study is shown once, but another spelling is another study" with scenarios {
  with_files("clean fog/* at @daily age 3d", [("fog/t2m", 4), ("kept/notes", 1)], () => {
    expect dangle("fog kept fog fog/ kept", at: "15:00") == CommandResult {
      exit_code: 1,
      stdout: """
        3 studies, played from 2030-01-07 15:00 UTC through 2030-02-18

        Tue 2030-01-08
          fog
            2030-01-08 00:00 line 1 removes fog/t2m
            preserve 4 bytes in 1 file
          fog/
            2030-01-08 00:00 line 1 removes fog/t2m
            preserve 4 bytes in 1 file

        Safe through 2030-02-18
          kept

        In all, preserve 4 bytes in 1 file

        """,
    }
  })
}

type RadarStudy = hail | flood | old | calm

test "naming a study again changes nothing that's printed" (drawn: [RadarStudy; 5]) with scenarios {
  names = drawn.map(study => "{study.name}")
  var firsts = List<Text>()
  for name in names { firsts.push_unique(name) }
  with_site(radar_rule, radar_site, () => {
    for options in ["", "--list --space 1kB --files"] {
      expect dangle("{names.join(" ")} {options}") == dangle("{firsts.join(" ")} {options}")
    }
  })
}
