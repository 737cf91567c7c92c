type Gap = none_at_all | space | two_spaces | tab | no_break | zero_width | wide

table Gap.text(self) -> Str {
  :none_at_all => ""
  :space       => " "
  :two_spaces  => "  "
  :tab         => "\t"
  :no_break    => "\u{a0}"
  :zero_width  => "\u{200b}"
  :wide        => "\u{3000}"
}

type Sign = b | enye | one | zero | dash

table Sign.text(self, is_capital: Bool) -> Str {
  :b    | true  => "B"
  :b    | false => "b"
  :enye | true  => "Ñ"
  :enye | false => "ñ"
  :one  | _     => "1"
  :zero | _     => "0"
  :dash | _     => "-"
}

test "a number's key has all of its signs in order, and none of its case or spacing" (
  typed: List<(Gap, Sign, Bool)>,
  last_gap: Gap,
) {
  number = typed.map(((gap, sign, is_capital)) => "{gap.text()}{sign.text(is_capital)}").join("")
  plain = typed.map(((_, sign, _)) => "{sign.text(false)}").join("")
  expect number_key("{number}{last_gap.text()}") == unicode.name_key(plain)
}

expect number_key("B-1") != number_key(each("B1", "B-01", "B-10", "1-B", "B--1", "B-1-"))

fn characters(ranges: List<Int>?) -> List<Char> {
  var found = List<Char>()
  for range in (ranges else panic("Unicode has that list")).chunks(2) {
    for code in range[0]..=range[1] { found.push(Char.of(code) else never) }
  }

  found
}

test "nothing that Unicode lists as a space, a control or invisible makes a new number" {
  for unseen in characters(unicode.property_ranges("White_Space"))
      + characters(unicode.property_ranges("Default_Ignorable_Code_Point"))
      + characters(unicode.category_ranges("Cc")) {
    expect number_key("{unseen}B{unseen}1{unseen}") == "b1"
  }
}

test "everything that Unicode lists as a dash is a hyphen" {
  for dash in characters(unicode.property_ranges("Dash")) { expect number_key("B{dash}1") == "b-1" }
}
