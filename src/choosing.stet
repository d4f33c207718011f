// The prefixes that villages have chosen for themselves, with --prefix VILLAGE=DIGITS.
import ./earlier_plan { EarlierPlan }
import ./networks { Networks }
import ./numbers { Number }
import ./refusals { Problem, refuse_any }

// `key` is what all spellings of the village's name have in common.
pub data Choice { village: Text, key: Text, prefix: Number }

pub data BadChoice { message: Text }

const max_digits = 3

// Each value is a village and its digits, as they were typed.
pub fn parse(values: [(Text, Text)]) -> List<Choice> {
  // No value is dropped or changed, and each has one to three digits.
  claim if succeeds {
    result.size == values.size and every at, choice in result {
      choice.key == networks.village_key(values[at].0)
        and choice.prefix == values[at].1
        and 1 <= choice.prefix.size <= 3
        and every key in choice.prefix.bytes { key is '0'..='9' }
    }
  }

  // No village chooses twice, and no two choose the same digits.
  claim if succeeds {
    every b in 0..result.size {
      every a in 0..b {
        result[a].key != result[b].key and result[a].prefix != result[b].prefix
      }
    }
  }

  var choices = List<Choice>()
  for (village, digits) in values {
    key = networks.village_key(village)
    if key.is_empty() or not numbers.is_all_digits(digits) or digits.size > max_digits {
      fail BadChoice {
        message: "takes a village and one to three digits, and not \"{village}={digits}\"",
      }
    }

    if choices.any(other => other.key == key) {
      fail BadChoice { message: "was given twice for {village}" }
    }

    if choices.first_where(other => other.prefix == digits) is some(other) {
      fail BadChoice { message: "gives {digits} to both {other.village} and {village}" }
    }

    choices.push(Choice { village, key, prefix: digits })
  }

  choices
}

// A misspelled village's vote would otherwise be lost.
pub fn check_villages(today: Networks, choices: [Choice]) {
  unknown = choices.filter(choice => not today.villages.any(village => village.key == choice.key))
  refuse_any(unknown.map(choice => {
    Problem { message: "{choice.village} chose a prefix, but isn't in subscribers.csv" }
  }))
}

// Fails if a village has chosen another's held prefix, unless it has a held number there already.
pub fn check_held_prefixes(today: Networks, earlier: EarlierPlan, choices: [Choice]) {
  var new_choices = by_village(today, choices)
  for at, line in today.lines {
    prefix = new_choices[line.village] else continue
    if earlier.held[at] == "{prefix}{line.number}" { new_choices[line.village] = none }
  }

  var problems = List<Problem>()
  for at, chooser in today.villages {
    prefix = new_choices[at] else continue
    for other, owner in today.villages {
      if earlier.held_prefixes[other] == prefix {
        message = "{chooser.name} can't choose {prefix}: it's {owner.name}'s held prefix"
        problems.push(Problem { message })
      }
    }
  }

  refuse_any(problems)
}

// Returns what each village chose, in their order, or none for one that didn't.
pub fn by_village(today: Networks, choices: [Choice]) -> List<Number?> {
  today.villages.map(village => choices.first_where(choice => choice.key == village.key)?.prefix)
}
