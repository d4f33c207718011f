// The whole job, from the input's text to the output's.
import ./choosing { Choice }
import ./directories
import ./exchange
import ./moving
import ./plan { Plan }
import ./published
import ./reading { Files }
import ./replacing
import ./shortcuts
import ./wording { Language }

pub data Document { name: Text, text: Text }

pub fn make_plan(files: Files, choices: [Choice] = []) -> Plan {
  // A Plan's rules only speak of the networks, ranges and earlier rows that it has, so those have
  // to be the ones that were read.
  claim if succeeds {
    last reading.read(files) returned given
      and identical(result.today, given.networks)
      and result.reserved == given.reserved
      and result.earlier == given.earlier
  }

  // No choice is lost for want of its village.
  claim if succeeds {
    every choice in choices {
      any village in result.today.villages { village.key == choice.key }
    }
  }

  input = reading.read(files)
  choosing.check_villages(input.networks, choices)
  input.earlier.check_can_hold(input.networks, input.reserved)
  choosing.check_held_prefixes(input.networks, input.earlier, choices)
  moving.check_emergency_codes(input.networks)

  proposal = replacing.propose(input, choices)
  plan.approve(input.networks, input.reserved, input.earlier, proposal) catch broken {
    panic("the proposed numbers break a rule: {broken.name}")
  }
}

pub fn documents(merged: Plan, language: Language) -> List<Document> {
  claim result.first() is some(first)
    and first.name == "exchange.csv"
    and first.text == exchange.import_table(merged)
  claim result.size == merged.today.villages.size + 3 and result[1].name == "shortcuts.txt"
  claim result[2].name == "numbers.csv" and result[2].text == published.record(merged)
  claim every at, village in merged.today.villages {
    result[at + 3].name == "directory-{village.slug()}.txt"
  }

  var all: List<Document> = [
    Document { name: exchange.file, text: exchange.import_table(merged) },
    Document { name: "shortcuts.txt", text: shortcuts.page(merged, language) },
    Document { name: published.file, text: published.record(merged) },
  ]
  for at, lines in merged.by_village() {
    village = merged.today.villages[at]
    text = directories.page(merged, village.name, lines, language)
    all.push(Document { name: "directory-{village.slug()}.txt", text })
  }

  all
}
