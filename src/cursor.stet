// Reads a line from left to right. A read that finds nothing leaves the cursor where it was.
import unicode

const digits = ascii_set("0123456789")
const capitals = ascii_set_where(c => c is 'A'..='Z')

pub data Cursor { text: [u8], at: Size } where at <= text.size

pub fn Cursor.rest(self) -> [u8] { @text[@at..] }

pub spec fn Cursor.follows(self, earlier: Cursor) -> Bool {
  @text == earlier.text and @at >= earlier.at
}

// The text that has been read since an earlier position.
pub spec fn Cursor.since(self, earlier: Cursor) -> [u8] { @text[min(earlier.at, @at)..@at] }

pub fn Cursor.eat(edit self, expected: [u8]) -> ignorable Bool {
  claim @follows(old self)
  claim if result { @since(old self) == expected } else { @at == old @at }

  if not @rest().starts_with(expected) { return false }
  @at += expected.size
  true
}

// Returns the position in `choices` of the one that was read.
pub fn Cursor.eat_one_of(edit self, choices: [Str]) -> Size? {
  claim @follows(old self)
  claim match result {
    some(index) => index < choices.size and @since(old self) == choices[index].bytes
    none => @at == old @at
  }

  for index, choice in choices {
    if @eat(choice) { return index }
  }

  none
}

// Reads the first of the choices that's there, in upper or lower case.
pub fn Cursor.eat_any_case(edit self, choices: [Str]) -> Bool {
  for choice in choices {
    if @rest().first_items(choice.size).equals_no_case_ascii(choice) {
      @at += choice.size
      return true
    }
  }

  false
}

// Java and JavaScript put a narrow space before AM and PM.
pub fn Cursor.skip_blanks(edit self) {
  while @eat(" ") or @eat("\t") or @eat("\u{202f}") {}
}

pub fn Cursor.skip_digits(edit self) { @at = @text.skip(@at, digits) }

// Reads exactly `width` digits.
pub fn Cursor.number(edit self, width: Size) -> Int? {
  claim @text == old @text and @at == old @at + if result is none { 0 } else { width }
  claim every at in old @at..@at { '0' <= @text[at] <= '9' }

  field = try @text.slice(@at, @at + width)
  value = try field.parse_digits(10)
  @at += width
  value
}

// Reads a separator and then two digits, as in ":30".
pub fn Cursor.pair_after(edit self, separator: [u8]) -> Int? {
  var ahead = copy self
  if not ahead.eat(separator) { return none }
  value = try ahead.number(2)
  @at = ahead.at
  value
}

// Reads a whole word of ASCII capitals. "EST" is only a part of "PMEST", "EST_1" or "ESTÁ".
pub fn Cursor.capital_word(edit self) -> [u8]? {
  claim @follows(old self)
  claim match result {
    some(word) => word == @since(old self)
      and word.size > 0
      and every letter in word { 'A' <= letter <= 'Z' }
    none => @at == old @at
  }

  end = Cursor { text: @text, at: @text.skip(@at, capitals) }
  if end.at == @at or end.is_inside_word() { return none }
  if @text.get(@at - 1) is some(previous) and previous.is_letter() { return none }
  if @text.decode_char(end.at) is some((next, _)) and unicode.is_letter(next) { return none }
  word = @text[@at..end.at]
  @at = end.at
  word
}

// Says whether a Latin letter beyond ASCII comes next. The range leaves out such as "º" and "Ａ".
pub fn Cursor.is_at_accented_letter(self) -> Bool {
  @rest() is [0xc3..=0xe1, ..]
    and @text.decode_char(@at) is some((next, _))
    and next is 'À'..='ỿ'
    and unicode.script(next) is :latin
}

// Says whether a word goes on from here with an accent, as "AMÉRICA" does after "AM".
fn Cursor.continues_with_accent(self) -> Bool {
  @is_at_accented_letter() and @text.get(@at - 1) is some(previous) and previous.is_letter()
}

// Says whether a word or a number would be cut in two by stopping here.
pub fn Cursor.is_inside_token(self) -> Bool {
  match @rest() {
    [':' | '.' | '+' | '-', next, ..] => next.is_digit()
    [next, ..] => next.is_digit() or next.is_letter() or @continues_with_accent()
    [] => false
  }
}

// Says whether a host's name, such as "PM-db1" or "UTC.example", could go on from here.
pub fn Cursor.is_inside_name(self) -> Bool {
  @is_inside_token() or @rest() is ['-' | '_' | '.', 'a'..='z' | 'A'..='Z' | '0'..='9', ..]
}

// Says whether the word so far is only the start of another, as in "PM-db1" or "pm2". A sign and a
// digit don't count, since they may start an offset.
pub fn Cursor.is_inside_word(self) -> Bool {
  match @rest() {
    ['-', next, ..] => next.is_letter()
    ['_' | '.', next, ..] => next.is_letter() or next.is_digit()
    [next, ..] => next.is_letter() or next.is_digit() or @continues_with_accent()
    [] => false
  }
}
