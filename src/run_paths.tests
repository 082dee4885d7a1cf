test "a path is the same, however it was put together" {
  path = RunPath.of(["gfs", "07"])
  expect RunPath.of([]).followed_by(each("gfs/07", "./gfs//07/")) == path
  expect path.text == "/gfs/07" and path.names() == ["gfs", "07"] and path.last_name() == "07"
  expect path.parent() == RunPath.of(["gfs"]) and path.parent().parent() == RunPath.of([])
}
