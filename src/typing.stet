// Evens out how a line was typed, before it's parsed.
import scan
import ./expression { read_word }

const comment_or_quote = ascii_set("#\"")

// Returns the line with plain spaces and digits, apart from its comment and any name in quotes.
// Outside those, it refuses a character beyond ASCII that isn't part of a word. The parser would
// only say what it expected, and such a character often looks just like that.
pub fn plain_line(line: Str) -> Text {
  var input = scan.new(line), plain = ""
  loop {
    part = half_width(input.eat_until_one_of(comment_or_quote))
    if first_stray(part) is some(stray) {
      fail input.error("can't read `{stray}`{code_note(stray)} here")
    }

    plain.add(part)
    if not input.eat("\"") { return plain + input.rest }
    plain.add("\"{input.eat_until('"')}")
    if input.eat("\"") { plain.add("\"") }
  }
}

// Changes only spaces and digits. A full-width letter is a letter of its own.
pub fn half_width(text: Str) -> Text {
  var plain = ""
  for char in text.chars {
    match char {
      '\u{3000}' => plain.push(' ')
      '０'..='９' => plain.add_int(Int(char) - Int('０'))
      else => plain.push_char(char)
    }
  }

  plain
}

fn first_stray(text: Str) -> Char? {
  var input = scan.new(text)
  loop {
    _ = read_word(edit input)
    char = try input.next()
    if not is_ascii(char) { return char }
  }
}

fn is_ascii(char: Char) -> Bool { Int(char) < 0x80 }

// Returns words for a message, such as " (U+FF1D)", or nothing if the character is ASCII.
pub fn code_note(char: Char) -> Text {
  if is_ascii(char) { "" } else { " (U+{Int(char).hex(4).upper_ascii()})" }
}
