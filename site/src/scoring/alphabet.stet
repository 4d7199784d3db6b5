import unicode

// A name without its capitals and accents, so that `<` puts "adam" and "Émile" before "Zoe".
pub fn sort_name(name: Str) -> Text {
  var letters = ""
  for char in unicode.nfd(name).chars {
    if unicode.mark_category(char) is none { letters.push_char(unicode.lower_char(char)) }
  }

  letters
}

expect sort_name("Émile ÅBERG 2") == "emile aberg 2"

// Letters a position as a spreadsheet does its columns.
pub fn letter(position: Size) -> Text {
  claim result.bytes.all(it => 'A' <= it <= 'Z')

  last = "{Char(u8(65 + position % 26))}"
  if position < 26 { last } else { letter(position / 26 - 1) + last }
}

expect letter(0) == "A" and letter(25) == "Z" and letter(26) == "AA"
