// The strftime patterns that name runs. They're filled in just as Linux's `date` fills them.
import zone { Zone }

// The letters that can follow each prefix. `zone` copies any other field, or differs from `date`.
const supported = [
  ("%", "ABCDFGHIMPRSTUVWXYZabcdeghjklmnprstuwxyz%"),
  ("%-", numbers),
  ("%_", numbers),
  ("%0", numbers),
  ("%^", "ABZabhp"),
  ("%:", "z"),
  ("%E", "CXYcxy"),
  ("%O", "BHIMSUVWbdehmuwy"),
]

const numbers = "CGHIMSUVWYdegjklmy"

type Field = Text where is_supported(it)

fn is_supported(field: Str) -> Bool {
  supported.any(((prefix, letters)) => {
    field.strip_prefix(prefix) is some(letter) and letter.size == 1 and letters.contains(letter)
  })
}

pub type Template {
  start: Text,                       // all that comes before the first field
  fields: List<(Field, Text)> = [],  // each with the text that follows it
}

pub data BadField { written: Text }

pub fn Template.parse(text: Str) -> Template {
  var template = Template { start: text.cut('%').0 }
  var rest = text[template.start.size..]
  while not rest.is_empty() {
    written = first_field(rest)
    field = Field.of(written) else fail BadField { written }
    following = rest[written.size..].cut('%').0
    template.fields.push((field, following))
    rest = rest[written.size + following.size..]
  }

  template
}

const modifiers = ascii_set("-_^#+.0123456789:EO")

// Returns the % that begins `text`, with any flags, width and modifier, and one more character.
fn first_field(text: Str) -> Str {
  letter_at = text.skip(1, modifiers)
  (_, letter_size) = text.decode_char(letter_at) else return text
  text[..letter_at + letter_size]
}

pub fn Template.fill(self, place: Zone, at: Moment) -> Text {
  @start + @fields.map(((field, following)) => fill_field(field, place, at) + following).join("")
}

fn fill_field(field: Field, place: Zone, at: Moment) -> Text {
  pattern = match field {
    // In these, `date` doesn't pad a year before 1000.
    "%c" | "%Ec" => "%a %b %e %T %-Y"
    "%EC" => "%-C"
    "%EY" => "%-Y"
    // A zone is called -00 while it has no offset, and `date` keeps that sign.
    "%z" if place.format("%Z", at) == "-00" => "-0000"
    "%:z" if place.format("%Z", at) == "-00" => "-00:00"
    else => field
  }

  place.format(pattern, at)
}
