// Ways to type a name that leave it reading the same.

// What a spreadsheet or a web page can leave in a name without changing how it reads.
pub table Gap | text: Str {
  space       | " "
  doubled     | "  "
  no_break    | "\u{a0}"
  narrow      | "\u{202f}"
  tab         | "\t"
  and_blank   | " \u{200b} "
}

pub table Unseen | text: Str {
  nothing        | ""
  zero_width     | "\u{200b}"
  soft_hyphen    | "\u{ad}"
  direction      | "\u{200e}"
  order_mark     | "\u{feff}"
}

pub data Disguise { gap: Gap, inside: Unseen, after: Unseen, is_padded: Bool, is_upper: Bool }

// Gives text that reads as the name, which has to be in ASCII.
pub fn Disguise.of_name(self, name: Str) -> Text {
  (start, rest) = (name.first_bytes(1), name.strip_prefix(name.first_bytes(1)) else "")
  padding = if @is_padded { @gap.text } else { "" }
  text: Text = "{padding}{start}{@inside.text}{rest.replace(" ", @gap.text)}{padding}{@after.text}"
  if @is_upper { text.upper_ascii() } else { text }
}
