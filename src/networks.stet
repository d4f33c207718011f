// The villages' networks as they are today, before any number changes.
import text_search
import unicode
import ./numbers { Number }
import ./rules

// Spellings that have the same key are one village.
pub data Village { name: Text, key: Text }

// When lines want the same number, the kind that's listed first keeps it.
pub type Kind = emergency | service | group | phone

// Something that the exchange does itself. Its name is never rewritten, so it can't hold a number.
pub type Feature = Text where not it.bytes.any(key => key is '0'..='9' | '*' | '#')

// A `local` number is dialed from the village of the line that refers to it.
pub type Target = local(Number) | sim(Text) | outside(Text) | feature(Feature)

// A `dialed` route is what a line rings by itself. The others are its forwarding rules.
pub type When = dialed | always | busy | no_answer | unreachable

pub data Route { when: When, to: Target }

// Anything that has a number in a village. `village` is a position in `Networks.villages`.
pub data Line { village: Size, number: Number, kind: Kind, name: Text, routes: List<Route> }

// Two villages' codes can be one number in the shared plan if both are emergency codes, which go by
// the caller's village, or if they already do the very same thing.
pub fn Line.can_share(self, other: Line) -> Bool {
  claim result == rules.are_one_code(self, other)

  @number == other.number and @kind == other.kind and match @kind {
    :emergency => true
    :service => @routes == other.routes and @routes.all(route => route.to is not :local(_))
    :group | :phone => false
  }
}

// A number that's out of service, but that people may still dial.
pub data Former { village: Size, number: Number }

pub type Networks {
  pub readonly villages: List<Village> = [],
  pub readonly lines: List<Line> = [],
  pub readonly former_numbers: List<Former> = [],
  positions: Map<(Size, Text), Size> = Map(),
}
  // The import tells villages apart by name alone, and routes emergency calls by it.
  claim every b in 0..@villages.size {
    every a in 0..b { @villages[a].name != @villages[b].name }
  }
  claim every village in @villages { village.key == village_key(village.name) }
  claim every line in @lines { line.village < @villages.size }
  claim every at, line in @lines { @positions.get((line.village, line.number)) == at }
  claim every key, at in @positions {
    at < @lines.size and @lines[at].village == key.0 and @lines[at].number == key.1
  }

pub fn Networks.new() -> Networks { Networks {} }

// Returns the name's words, in lower case and without accents.
fn name_words(name: Str) -> List<Text> {
  var spaced = ""
  for char in text_search.fold(unicode.lower(name)).chars {
    // Unicode counts these as letters, but they look like an apostrophe and are often typed as one.
    is_glottal_stop = char is 'ꞌ' | 'ʻ'
    is_kept = (unicode.is_letter(char) and not is_glottal_stop) or char.is_digit()
    spaced.push_char(if is_kept { char } else { ' ' })
  }

  spaced.words().map(word => "{word}")
}

// Runs the name's words together, except for two numbers, since 1-2 isn't 12.
pub fn village_key(name: Str) -> Text {
  var key = ""
  for word in name_words(name) {
    if key.bytes.last() is some('0'..='9') and word[0].is_digit() { key.push('-') }
    key.add(word)
  }

  key
}

// The name as it goes in a file's name. No two villages have the same, since they'd have one key.
pub fn Village.slug(self) -> Text { name_words(@name).join("-") }

pub fn Networks.find_village(self, name: Str) -> Size? {
  key = village_key(name)
  @villages.find_where(village => village.key == key)
}

pub fn Networks.find_or_add_village(edit self, name: Str) -> Size {
  if @find_village(name) is some(village) { return village }
  @villages.push(Village { name, key: village_key(name) })
  @villages.size - 1
}

// Returns the position of the line that answers when `number` is dialed in `village`.
pub fn Networks.find(self, village: Size, number: Str) -> Size? {
  claim if result is some(at) { at < @lines.size }
  claim every at, line in @lines { rules.answers_today(line, village, number) == (result == at) }

  try @positions.get((village, number))
}

// Returns false, and adds nothing, if the village already has that number.
pub fn Networks.add_line(edit self, take line: Line) -> Bool {
  require line.village < @villages.size

  if @find(line.village, line.number) is not none { return false }
  @positions[(line.village, line.number)] = @lines.size
  @lines.push(line)
  true
}

pub fn Networks.add_route(edit self, at: Size, take route: Route) {
  require at < @lines.size

  @lines[at].routes.push(route)
}

pub fn Networks.add_former_number(edit self, village: Size, take number: Number) {
  require village < @villages.size

  @former_numbers.push(Former { village, number })
}

expect village_key("  Santa María  YAVICHE ") == "santamariayaviche"
expect Village { name: "  Santa María  YAVICHE ", key: "" }.slug() == "santa-maria-yaviche"
expect Village { name: "../San Juan (2ª)", key: "" }.slug() == "san-juan-2ª"
