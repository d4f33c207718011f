// The words on the pages that villagers read.

pub type Language = es | en

pub table Phrase  | es: Str                                | en: Str {
  shortcuts_title | "Marcaciones que dejarán de funcionar" | "Dialing shortcuts that will stop working"
  no_shortcuts    | "Todo se marca igual que antes."       | "Everything is dialed as before."
  old_number      | "Antes"                                | "Before"
  new_number      | "Ahora"                                | "Now"
  name            | "Nombre"                               | "Name"
  outcome         | "Si marca el de antes"                 | "If you dial the old one"
  reaches         | "Llama a"                              | "Calls"
  reserved        | "Número reservado"                     | "Reserved number"
  no_connection   | "No conecta"                           | "Doesn't connect"
}

pub fn Language.say(self, phrase: Phrase) -> Text {
  match self {
    :es => phrase.es
    :en => phrase.en
  }
}

pub fn underlined(heading: Str, rule: Str) -> Text {
  "{heading}\n{rule.repeat(heading.char_count())}\n"
}
