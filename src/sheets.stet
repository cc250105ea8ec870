// Score sheets. A sheet is a text file whose name ends in .sheet, with a `field: value` on each
// line. Any other line is a free note.
import codec
import json { Json }
import sha256
import unicode

pub type Exact3 = Decimal(3)
pub type Number = Exact3 where -1_000_000_000 <= it <= 1_000_000_000

pub type Round = Int where it >= 1

// Sheets are kept in memory and in the journal, so a stray video mustn't be taken for one.
pub const max_bytes = 1 << 20

// Why a sheet can't be used.
pub table Flaw | words: Str {
  being_saved  | "is still being saved"
  not_text     | "isn't UTF-8 text"
  too_large    | "is larger than 1 MiB"
  not_a_file   | "isn't an ordinary file"
  denied       | "may not be read"
  copied       | "is a copy of another lot's sheet"
  discounted   | "was already there when the lot was found to be a copy"
}

pub data Field { name: Text, value: Text }

pub data Sheet {
  name: Text,
  kind: Text,
  // A hash of the words, so that a copy is recognized whatever blanks are between them.
  digest: Text = "",
  fields: List<Field> = [],
  flaw: Flaw? = none,
  // It was copied, and only counts thanks to a `share` rule. That's never on record, since it goes
  // by the rules as they are now.
  is_shared: Bool = false,
}

pub Sheet is Json { skip is_shared }

pub spec fn have_different_names(found: [Sheet]) -> Bool {
  every j in 0..found.size {
    every i in 0..j { found[i].name != found[j].name }
  }
}

// Editors give hidden names to their lock files and their unfinished saves.
pub fn is_sheet_name(name: Str) -> Bool {
  name.lower_ascii().ends_with(".sheet") and not name.starts_with(".")
}

const kind_ends = ascii_set("-_. (0123456789")

// Returns the first word of a file's name, such as "cupping" for "Cupping-ann.sheet".
pub fn kind_of(name: Str) -> Text {
  unicode.lower(name[..name.find_in(kind_ends) else name.size])
}

pub fn Sheet.flawed(name: Str, flaw: Flaw) -> Sheet { Sheet { name, kind: kind_of(name), flaw } }

pub fn Sheet.renamed(self, name: Str) -> Sheet { Sheet { ..self, name, kind: kind_of(name) } }

pub fn Sheet.parse(name: Str, contents: [u8]) -> Sheet {
  text = contents.utf8() else return Sheet.flawed(name, :not_text)
  var fields = List<Field>(), hash = sha256.Sha256.new()
  for line in text.lines() {
    for word in line.words() { hash.add("{word} ") }
    (label, some(value)) = line.cut(':') else continue
    field_name = unicode.lower(unicode.trim(label)).replace(" ", "_")
    fields.push(Field { name: field_name, value: unicode.trim(value) })
  }

  Sheet { name, kind: kind_of(name), digest: codec.hex(hash.digest()[..16]), fields }
}

// Returns none unless the field is filled in exactly once, since we can't pick between two values.
pub fn Sheet.value(self, field: Str) -> Str? {
  if @flaw is not none or @fields.count(each => each.name == field) != 1 { return none }
  found = try @fields.first_where(each => each.name == field)
  if found.value.is_empty() { none } else { found.value[..] }
}

pub fn Sheet.number(self, field: Str) -> Number? {
  // A sheet that can't be read never gives a number.
  claim if @flaw is not none { result is none }

  parse_number(try @value(field))
}

// Returns none if the sheet can't be read, or has no usable round.
pub fn Sheet.round(self) -> Round? {
  claim if @flaw is not none { result is none }

  if @flaw is not none or @fields.count(each => each.name == "round") > 1 { return none }
  text = @value("round") else return 1
  Round.of(try text.parse_digits(10))
}

pub fn parse_number(text: Str) -> Number? {
  Number.of(try Exact3.read(text.trim_suffix("%").trim()))
}

pub fn show(number: Exact3) -> Text { number.text().without_trailing_zeros() }
