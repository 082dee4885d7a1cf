// The path of a run, of a folder above it, or of its `latest` link, from the rules to its landing.
import ./tree { join, name_at, names_in }

// It's absolute, has no name that's empty or `.`, and may lead through links.
pub type RunPath { pub readonly text: Text }

pub fn RunPath.of(names: [Text]) -> RunPath { RunPath { text: "/{names.join("/")}" } }

pub fn RunPath.followed_by(self, relative: Str) -> RunPath {
  var text = @text
  for name in names_in(relative) { text = join(text, name) }
  RunPath { text }
}

pub fn RunPath.names(self) -> List<Text> { names_in(@text) }

pub fn RunPath.last_name(self) -> Str { name_at(@text) }

// The root is its own parent.
pub fn RunPath.parent(self) -> RunPath {
  above = @text.cut_last('/').0
  RunPath { text: if above.is_empty() { "/" } else { above } }
}
