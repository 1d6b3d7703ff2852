// Reads a line from left to right. A read that finds nothing leaves the cursor where it was.
import unicode

const digits = ascii_set("0123456789")
const capitals = ascii_set_where(c => c is 'A'..='Z')

pub data Span { start: Size, end: Size } where start <= end

pub data Cursor { text: [u8], at: Size } where at <= text.size

pub fn Cursor.rest(self) -> [u8] { @text[@at..] }

pub spec fn Cursor.follows(self, earlier: Cursor) -> Bool {
  @text == earlier.text and @at >= earlier.at
}

// The text that has been read since an earlier position.
pub spec fn Cursor.since(self, earlier: Cursor) -> [u8] { @text[min(earlier.at, @at)..@at] }

pub fn Cursor.eat(edit self, expected: [u8]) -> ignorable Bool {
  claim @follows(old self)
  claim if result { @since(old self) == expected } else { @at == old @at }

  if not @rest().starts_with(expected) { return false }
  @at += expected.size
  true
}

// Returns the position in `choices` of the one that was read.
pub fn Cursor.eat_one_of(edit self, choices: [Str]) -> Size? {
  claim @follows(old self)
  claim match result {
    some(index) => index < choices.size and @since(old self) == choices[index].bytes
    none => @at == old @at
  }

  for index, choice in choices {
    if @eat(choice) { return index }
  }

  none
}

// Reads the first of the choices that's there, in upper or lower case.
pub fn Cursor.eat_any_case(edit self, choices: [Str]) -> Bool {
  for choice in choices {
    if @rest().first_items(choice.size).equals_no_case_ascii(choice) {
      @at += choice.size
      return true
    }
  }

  false
}

// Java and JavaScript put a narrow space before AM and PM.
pub fn Cursor.skip_blanks(edit self) {
  while @eat(" ") or @eat("\t") or @eat("\u{202f}") {}
}

pub fn Cursor.skip_digits(edit self) { @at = @text.skip(@at, digits) }

// Reads exactly `width` digits.
pub fn Cursor.number(edit self, width: Size) -> Int? {
  claim @text == old @text and @at == old @at + if result is none { 0 } else { width }
  claim every at in old @at..@at { '0' <= @text[at] <= '9' }

  field = try @text.slice(@at, @at + width)
  value = try field.parse_digits(10)
  @at += width
  value
}

// Reads a separator and then two digits, as in ":30".
pub fn Cursor.pair_after(edit self, separator: [u8]) -> Int? {
  var ahead = copy self
  if not ahead.eat(separator) { return none }
  value = try ahead.number(2)
  @at = ahead.at
  value
}

// Reads any ASCII capitals that come next.
pub fn Cursor.capitals(edit self) -> [u8] {
  claim @follows(old self) and result == @since(old self)
  claim every letter in result { 'A' <= letter <= 'Z' }

  start = @at
  @at = @text.skip(@at, capitals)
  @text[start..@at]
}

pub fn Cursor.is_after_letter(self) -> Bool {
  @text.get(@at - 1) is some(previous) and previous.is_letter()
}

// Says whether a Latin letter beyond ASCII comes next. The range leaves out such as "º" and "Ａ".
pub fn Cursor.is_at_accented_letter(self) -> Bool {
  @rest() is [0xc3..=0xe1, ..]
    and @text.decode_char(@at) is some((next, _))
    and next is 'À'..='ỿ'
    and unicode.script(next) is :latin
}

// Where the text that has been read ends depends on what it's taken for. Each row is something that
// may come next, and each column says whether that would be more of the same:
// - A timestamp may have a field joined to it, as in "12:00:00-INFO", but splits no word or number.
// - A host's name may have any of those parts, as in "PM-db1" or "PM-05".
// - A word such as "pm" or "GMT" ends before a number that may be its offset, as in "GMT+2".
// - An abbreviation is such a word, except that a letter of any script goes on with it.
pub table Sequel  | in_timestamp: Bool | in_host_name: Bool | in_word: Bool | in_abbreviation: Bool {
  letter_or_digit | true               | true               | true          | true
  decimals        | true               | true               | true          | true
  joined_number   | true               | true               | false         | false
  joined_name     | false              | true               | true          | true
  other_letter    | false              | false              | false         | true
  boundary        | false              | false              | false         | false
}

pub fn Cursor.sequel(self) -> Sequel {
  match @rest() {
    ['a'..='z' | 'A'..='Z' | '0'..='9', ..] => :letter_or_digit
    ['.', '0'..='9', ..] => :decimals
    [':' | '+' | '-', '0'..='9', ..] => :joined_number
    ['-' | '_' | '.', 'a'..='z' | 'A'..='Z' | '0'..='9', ..] => :joined_name
    [0x80..=0xff, ..] => @sequel_beyond_ascii()
    else => :boundary
  }
}

// An accented letter goes on with a word, as in "AMÉRICA", but not with a number.
fn Cursor.sequel_beyond_ascii(self) -> Sequel {
  if @is_after_letter() and @is_at_accented_letter() { return :letter_or_digit }
  is_letter = @text.decode_char(@at) is some((next, _)) and unicode.is_letter(next)
  if is_letter { :other_letter } else { :boundary }
}
