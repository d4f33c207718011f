// The words on the pages that villagers read.

pub type Language = es | en

pub table Phrase  | es: Str                                | en: Str {
  directory_title | "Directorio telefónico"                | "Phone directory"
  same_everywhere | "Los números se marcan igual desde cualquier pueblo, salvo los de emergencia." | "Numbers are dialed the same from any village, except for emergency codes."
  emergencies     | "Emergencias"                          | "Emergencies"
  services        | "Servicios"                            | "Services"
  groups          | "Grupos"                               | "Groups"
  phones          | "Teléfonos"                            | "Phones"
  was             | "antes"                                | "was"
  shortcuts_title | "Marcaciones que dejarán de funcionar" | "Dialing shortcuts that will stop working"
  no_shortcuts    | "Todo se marca igual que antes."       | "Everything is dialed as before."
  old_number      | "Antes"                                | "Before"
  new_number      | "Ahora"                                | "Now"
  name            | "Nombre"                               | "Name"
  outcome         | "Si marca el de antes"                 | "If you dial the old one"
  reaches         | "Llama a"                              | "Calls"
  reserved        | "Número reservado"                     | "Reserved number"
  no_connection   | "No conecta"                           | "Doesn't connect"
}

pub fn Language.say(self, phrase: Phrase) -> Text {
  match self {
    :es => phrase.es
    :en => phrase.en
  }
}

pub fn Language.prefix_hint(self, prefix: Str) -> Text {
  match self {
    :es => "Si un número cambió, por lo general se marca {prefix} y luego el número de antes."
    :en => "If a number has changed, you usually dial {prefix} and then the old number."
  }
}

pub fn underlined(heading: Str, rule: Str) -> Text {
  "{heading}\n{rule.repeat(heading.char_count())}\n"
}
