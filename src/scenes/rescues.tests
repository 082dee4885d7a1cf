// The rescue plan, and the list that --files prints.
import server/scenarios { CommandResult }
import ../main { dangle, with_files, with_site }
import ./sites {
  gfs_rule, hard_linked_site, nam_rule, radar_rule, radar_site, staggered_rules, unlisted_site,
}

// Returns the section that these options add to the report, and expects nothing else to change.
fn plan_for(studies: Str, options: Str) -> Text {
  plain = dangle(studies, at: "23:59")
  outcome = dangle("{studies} {options}", at: "23:59")
  expect outcome.exit_code == plain.exit_code and outcome.stderr == ""
  expect outcome.stdout.starts_with("{plain.stdout}\n") and outcome.stdout.ends_with("\n")
  outcome.stdout[plain.stdout.size + 1..outcome.stdout.size - 1]
}

test "a plan goes on past a study that doesn't fit, and skips a safe one" with scenarios {
  files = [
    ("gfs/a/t2m", 5),
    ("gfs/a/wind", 7),
    ("gfs/b/t2m", 20),
    ("gfs/c/t2m", 5),
    ("kept/notes", 12),
  ]
  with_files(gfs_rule, files, () => {
    expect plan_for("gfs/a kept gfs/b gfs/c", "--space 17") == """
      Rescue plan
        save gfs/a: adds 12 bytes in 2 files
        leave gfs/b: needs 32 bytes of space
        save gfs/c: adds 5 bytes in 1 file
        copy 17 bytes in 3 files
      """
  })
}

test "a file that studies share counts once, in the total and in a plan" with scenarios {
  with_files(gfs_rule, [("gfs/a/sub/deep/t2m", 1000), ("gfs/a/wind", 5), ("gfs/b/t2m", 1)], () => {
    names = "gfs/a/sub gfs/a gfs/a/sub gfs/a/sub/deep gfs/b"
    expect dangle(names, at: "23:59").stdout == """
      4 studies, played from 2030-01-07 23:59 UTC through 2030-02-18

      Tue 2030-01-08
        gfs/a/sub
          2030-01-08 00:00 line 1 removes gfs/a
          preserve 1,000 bytes (1.0 kB) in 1 file
        gfs/a
          2030-01-08 00:00 line 1 removes gfs/a
          preserve 1,005 bytes (1.0 kB) in 2 files
        gfs/a/sub/deep
          2030-01-08 00:00 line 1 removes gfs/a
          preserve 1,000 bytes (1.0 kB) in 1 file
        gfs/b
          2030-01-08 00:00 line 1 removes gfs/b
          preserve 1 byte in 1 file

      In all, preserve 1,006 bytes (1.0 kB) in 3 files

      """
    expect plan_for(names, "--space 1.0059kB") == """
      Rescue plan
        save gfs/a/sub: adds 1,000 bytes (1.0 kB) in 1 file
        save gfs/a: adds 5 bytes in 1 file
        save gfs/a/sub/deep: adds 0 bytes in 0 files
        leave gfs/b: needs 1,006 bytes (1.0 kB) of space
        copy 1,005 bytes (1.0 kB) in 2 files
      """
  })
}

test "a broken study is planned for what's left, if it loses any of that" with scenarios {
  with_site(radar_rule, radar_site, () => {
    expect plan_for("old/lost old old/", "--space 20") == """
      Rescue plan
        save old (already broken): adds 20 bytes in 1 file
        save old/ (already broken): adds 0 bytes in 0 files
        copy 20 bytes in 1 file
      """
    expect plan_for("old", "--space 0") == """
      Rescue plan
        leave old (already broken): needs 20 bytes of space
        copy 0 bytes in 0 files
      """
  })
}

test "a plan says if the survey is incomplete" with scenarios {
  with_site(radar_rule, unlisted_site, () => {
    expect plan_for("flood", "--space 1TB") == """
      Rescue plan, but the survey is incomplete
        save flood: adds 20 bytes in 1 file
        copy 20 bytes in 1 file
      """
  })
}

test "a study is left out if it would make one that was named before it late" with scenarios {
  with_files(staggered_rules, [("gfs/a/t2m", 100), ("nam/b/t2m", 21), ("nam/c/t2m", 20)], () => {
    expect plan_for("gfs/a nam/b nam/c", "--rate 1") == """
      Rescue plan
        save gfs/a: adds 100 bytes in 1 file
        leave nam/b: needs 2 bytes a second
        save nam/c: adds 20 bytes in 1 file
        copy 120 bytes in 2 files, done by 2030-01-08 00:01
      """
  })
}

test "a study that's left out is told just the limits that fall short" with scenarios {
  with_files(staggered_rules, [("nam/a/t2m", 241), ("gfs/b/t2m", 201), ("gfs/c/t2m", 5)], () => {
    expect plan_for("nam/a gfs/b gfs/c", "--space 200 --rate 2") == """
      Rescue plan
        leave nam/a: needs 241 bytes of space and 5 bytes a second
        leave gfs/b: needs 201 bytes of space
        save gfs/c: adds 5 bytes in 1 file
        copy 5 bytes in 1 file, done by 2030-01-08 00:00
      """
  })
}

test "a hard link that goes sooner takes no more space, but needs its file sooner" with scenarios {
  with_site(staggered_rules, hard_linked_site, () => {
    expect plan_for("gfs/a nam/b", "--space 100 --rate 1")
      .contains("leave nam/b: needs 2 bytes a second\n")
    expect plan_for("gfs/a nam/b", "--space 100 --rate 2")
      .contains("save nam/b: adds 0 bytes in 0 files\n")
  })
}

test "the end of copying is rounded up, however little it's past the minute" with scenarios {
  with_site(radar_rule, radar_site, () => {
    expect plan_for("calm", "--rate 1").ends_with("0 files, done by 2030-01-07 23:59")
    expect plan_for("flood", "--rate 1000000TB").ends_with("1 file, done by 2030-01-08 00:00")
  })
}

test "--files lists each path once, by when it goes and then by its bytes" with scenarios {
  files = [
    ("gfs/a/sub/t2m", 5),
    ("gfs/a/sub.idx", 2),
    ("gfs/a/two\nlines", 0),
    ("gfs/b/t2m", 14),
    ("nam/t00z.grib", 5),
    ("nam/t12z.grib", 7),
    ("nam/notes", 12),
  ]
  with_files(`clean gfs/* at "30 6 * * *" age 7d` + "\n{nam_rule}", files, () => {
    arguments = "gfs/a gfs/b nam gfs/a/sub --space 20"
    report = dangle(arguments, at: "23:59").stdout
    expect report.contains("leave gfs/b: needs 21 bytes of space")
    list =
      "nam/t00z.grib|gfs/a|gfs/a/sub|gfs/a/sub.idx|gfs/a/sub/t2m|gfs/a/two\nlines|nam/t12z.grib|"
    expect dangle("{arguments} --files", at: "23:59")
      == CommandResult { exit_code: 1, stdout: list.replace("|", "\0"), stderr: report }
  })
}

test "--files alone asks for a plan, whose list may be empty" with scenarios {
  with_files("clean gsf/* at @daily age 7d", [("gfs/a/t2m", 5)], () => {
    outcome = dangle("gfs/a --files", at: "23:59")
    expect outcome.exit_code == 4 and outcome.stdout == ""
    expect outcome.stderr.contains("line 1 matches nothing")
    expect outcome.stderr.ends_with("\nRescue plan\n  copy 0 bytes in 0 files\n")
  })
}
