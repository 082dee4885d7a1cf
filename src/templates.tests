import ./disks { at }

fn filled(text: Str) -> Text {
  Template.parse(text).fill(Zone.new_utc(), at("2030-01-07 06:00"))
}

test filled {
  "current"         => "current"
  "gfs.%Y%m%d/t%Hz" => "gfs.20300107/t06z"
  "é%-j%%d%^b%%"    => "é7%dJAN%"
}

test "a field that's refused is named in full" {
  field = each("%3j", "%_10d", "%q", "%N", "%-u", "%^P", "%f", "%.3f", "%::z", "%Ed", "%é", "%/")
  expect filled("%%%d{field}x%H") fails BadField { written: field }
}

test "any text is filled in or refused" (before: Text, after: Text) {
  text = "{before}%{after}"
  _ = filled(text) catch e {
    expect e.written.starts_with("%") and text.contains(e.written)
  }
}
