// Tells a quotation mark from an apostrophe, a prime, or a quote that's used the other way round.
import unicode

// Follows one kind of quotation through a paragraph, as that was typed.
pub type Quotation {
  opening: Char,
  closing: Char,
  previous: Char = ' ',
  was_open: Bool = false,
  pub readonly is_open: Bool = false,
  // Whether a blank was typed just inside the opening quote, as in « nets ».
  pub readonly is_padded: Bool = false,
}

pub fn Quotation.new(opening: Char, closing: Char) -> Quotation { Quotation { opening, closing } }

pub fn Quotation.is_written_with(self, char: Char) -> Bool { char == @opening or char == @closing }

pub fn Quotation.read(edit self, text: Str) {
  for char in text.chars {
    if @is_open and not @was_open { @is_padded = char.is_space() }

    // The last quote was an apostrophe after all, as in "Party's" or "'90s".
    if @previous == @closing and (char.is_digit() or (@was_open and unicode.is_letter(char))) {
      @is_open = @was_open
    }

    @was_open = @is_open
    @is_open = if @is_open { char != @closing } else { char == @opening and @may_open() }
    @previous = char
  }
}

// The second quote in 15'' opens nothing.
fn Quotation.may_open(self) -> Bool {
  @previous != @opening and (@previous is '"' | '’' or may_precede_quotation(@previous))
}

// After anything else, a straight quote closes a quotation, or stands for inches or seconds.
pub fn may_precede_quotation(char: Char) -> Bool {
  char.is_space() or char is '/' | '\'' | '(' | '“' | '‘' | '«' | '—' | '–' | ';' | ':'
}

pub fn can_open_quotation(char: Char) -> Bool { char is '“' | '‘' | '"' | '\'' | '«' }

pub table are_paired(opening: Char, closing: Char) -> Bool {
  '('         | ')'         => true
  '“' or '"'  | '”' or '"'  => true
  '‘' or '\'' | '’' or '\'' => true
  '«'         | '»'         => true
  _           | _           => false
}
