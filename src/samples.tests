// Inputs for the tests of several modules.
import ./choosing { Choice }
import ./earlier_plan { EarlierFiles }
import ./reading { Files, Lists }

// Puts each file's header above its rows.
pub fn files(
  subscribers: Str,
  groups: Str = "",
  services: Str = "",
  forwards: Str = "",
  reserved: Str = "",
  earlier: Str? = none,
) -> Files {
  lists = Lists {
    subscribers: "village,number,name,sim,status\n{subscribers}",
    groups: "village,number,name,members\n{groups}",
    services: "village,code,name,emergency,to\n{services}",
    forwards: "village,from,when,to\n{forwards}",
    reserved: "first,last,purpose\n{reserved}",
  }

  rows = earlier else return Files { lists, earlier: none }
  Files { lists, earlier: EarlierFiles { numbers_csv: "village,old_number,number,status\n{rows}" } }
}

// The only rows are in subscribers.csv, whose whole text is given.
pub fn only_subscribers(text: Str) -> Files {
  Files { lists: Lists { ..files("").lists, subscribers: text }, earlier: none }
}

// The same lists, with the whole text of an earlier plan's files.
pub fn with_earlier(given: Files, numbers_csv: Str, exchange_csv: Str? = none) -> Files {
  Files { ..given, earlier: EarlierFiles { numbers_csv, exchange_csv } }
}

// Returns the subscribers' rows for a list such as "A:21 B:21", each with its own name and sim.
pub fn phones(list: Str) -> Text {
  var rows = ""
  for at, phone in list.words().list() { rows.add("{phone.replace(":", ",")},Person {at},{at},\n") }
  rows
}

// Returns the choices for a list such as "A=7 B=55".
pub fn choices(list: Str) -> List<Choice> {
  choosing.parse(list.words().map(word => ("{word.cut('=').0}", "{word.cut('=').1 else ""}")))
}

// Three villages that all have the same number.
pub const rival_phones = "Talea:2101 Yaviche:2101 Tabaá:2101"

pub const valley_phones = "Talea:2101 Talea:2102 Yaviche:2101 Yaviche:2102 Yaviche:2150 Tabaá:2101"

// The lists of three villages, which always have a forward and a 911 each, beside the rows given.
pub fn valley(
  list: Str = valley_phones,
  groups: Str = "",
  services: Str = "",
  reserved: Str = "",
) -> Files {
  emergencies = """
    Talea,911,Emergencias,yes,2101
    Yaviche,911,Emergencias,yes,2150
    Tabaá,911,Emergencias,yes,2101
    """
  files(phones(list), groups, "{emergencies}\n{services}", "Yaviche,2150,busy,2101", reserved)
}
