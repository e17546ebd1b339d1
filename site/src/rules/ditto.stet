// People write a lone quote for "the same as above". CSV takes it to open a cell, which then
// swallows every row down to the next one.
import ./words { has_no_width }

type Sign = quote | cell_end | space | other

// `opened` is after a cell's opening quote and any spaces. `closed` is after a later quote, which
// ends the cell unless it's doubled.
type State = start | plain | opened | quoted | closed | ditto

// The first line on which a quote opens a cell, with only spaces up to a separator or the line's
// end.
pub fn first_line(text: Str, separator: Char) -> Int? {
  var line = 1, state = State.start
  for char in "{text}\n".chars {
    state = after(state, sign_of(char, separator))
    if state == :ditto { return line }
    if char == '\n' { line += 1 }
  }

  none
}

fn sign_of(char: Char, separator: Char) -> Sign {
  if char == '"' { return :quote }
  if char == separator or char == '\n' { return :cell_end }
  if char.is_space() or has_no_width(char) { :space } else { :other }
}

table after(state: State, sign: Sign) -> State {
  :start             | :quote    => :opened
  :start             | :space    => :start
  :opened            | :space    => :opened
  :opened            | :cell_end => :ditto
  :opened or :quoted | :quote    => :closed
  :opened or :quoted | _         => :quoted
  :closed            | :quote    => :quoted
  _                  | :cell_end => :start
  _                  | _         => :plain
}

test first_line {
  "\u{feff}\",b", ','                => 1
  "a,b\n3\" bolt,\"Leaks\n\"\n", ',' => none
  "a;b\nc;\",5 mm\"", ';'            => none
  "a,b\nc,\",5 mm\"", ','            => 2
}
