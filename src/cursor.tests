fn sequel_between(before: Str, after: Str) -> Sequel {
  Cursor { text: (before + after).bytes, at: before.size }.sequel()
}

test sequel_between {
  "PM", "x"    => :letter_or_digit
  "PM", "2"    => :letter_or_digit
  "AM", "É"    => :letter_or_digit
  "PM", ".250" => :decimals
  "PM", ":412" => :joined_number
  "PM", "-05"  => :joined_number
  "PM", "+2"   => :joined_number
  "PM", "-db1" => :joined_name
  "PM", ".x"   => :joined_name
  "PM", "_1"   => :joined_name
  "PM", "启"   => :other_letter
  "00", "é"    => :other_letter
  "PM", ":up"  => :boundary
  "PM", ". Up" => :boundary
  "PM", "—"    => :boundary
  "PM", ""     => :boundary
}
