// Writes the data's text so that a reader can tell which characters it has.

import unicode

// Whatever a suspect's text shows of the data has to come through here.
internal fn escaped(text: Str) -> Text {
  var shown = ""
  for char in text.chars {
    match char {
      '\n' => shown.add(`\n`)
      '\r' => shown.add(`\r`)
      '\t' => shown.add(`\t`)
      '\\' => shown.add(`\\`)
      '"' => shown.add(`\"`)
      else => if needs_code(char) {
        shown.add("\\u\{{Int(char).hex(1).upper_ascii()}\}")
      } else {
        shown.push_char(char)
      }
    }
  }

  shown
}

fn needs_code(char: Char) -> Bool {
  unicode.category(char) is :control | :format or (char.is_space() and char != ' ')
}
