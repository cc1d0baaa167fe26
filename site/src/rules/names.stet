// What a label or a ware can be, when two are the same, and how one label is made from another.
import unicode

// This is in bytes of UTF-8, so it's 120 Latin letters or 40 kanji.
const longest_name = 120

pub type Name = Text where not it.is_blank() and it.size <= longest_name, "must be a short name"

// Names are the same whatever their case, and whether they're typed in full or half width.
pub fn name_key(name: Str) -> Text { unicode.name_key(in_usual_width(name)) }

// NFKC on the whole text would also turn ① and ² into digits. So it's only for the full-width and
// half-width forms, the Roman numerals that a Japanese keyboard gives as one character, and spaces.
pub fn in_usual_width(text: Str) -> Text {
  var usual = ""
  for char in text.chars {
    if char is '\u{ff01}'..='\u{ffee}' | 'Ⅰ'..='ⅿ' or unicode.category(char) == :space_separator {
      usual.add(unicode.nfkc("{char}"))
    } else {
      usual.push_char(char)
    }
  }

  usual
}

// A long label gives up its end to leave this many bytes, which is ample for any number in a tray.
const room_for_number = 20

// Tells a label from one that it clashes with, as "A (2)" is told from "A".
pub fn numbered(label: Str, number: Int) -> Name {
  "{label.first_bytes(longest_name - room_for_number)} ({number})"
}

// The label with its closing number one higher. A label with no such number is taken for the first.
// One that outgrows a name gives up the end of its stem.
pub fn counted_on(label: Str) -> Name {
  chars = label.char_list()
  stem = label.first_chars((chars.find_last_where(char => not is_digit(char)) else -1) + 1)
  digits = in_usual_width(label[stem.size..])
  var number = if digits.is_empty() { "2" } else { plus_one(digits) }
  if chars.last() is some('０'..='９') { number = in_full_width(number) }
  kept = number.last_bytes(longest_name)
  "{stem.first_bytes(longest_name - kept.size)}{kept}"
}

fn is_digit(char: Char) -> Bool { char is '0'..='9' | '０'..='９' }

// This works on the text, which keeps its leading zeros and may be too long for an Int.
fn plus_one(digits: Str) -> Text {
  at = digits.bytes.find_last_where(digit => digit != '9') else return "1" + "0".repeat(digits.size)
  "{digits[..at]}{Char(digits[at] + 1)}{"0".repeat(digits.size - at - 1)}"
}

fn in_full_width(digits: Str) -> Text {
  digits.bytes.map(digit => "０１２３４５６７８９".char_list()[digit - '0'].text()).join("")
}

expect name_key("ＳＫ１２　") == name_key("sk12") and name_key("ｽｴ") == name_key("スエ")
