import unicode

// A name without its capitals and accents, so that `<` puts "adam" and "Émile" before "Zoe".
pub fn sort_name(name: Str) -> Text {
  var letters = ""
  for char in unicode.nfd(name).chars {
    if unicode.mark_category(char) is none { letters.push_char(unicode.lower_char(char)) }
  }

  letters
}

expect sort_name("Émile ÅBERG 2") == "emile aberg 2"
