// The input that the command accepts, and what it says of the rest.
import server/scenarios { CommandResult, run_command, write_file }
import ../samples { files, phones, rival_phones }
import ./harness { expect_refusal, with_example, with_input, write_input }

test "a spreadsheet's lists are merged, and a group keeps its number before a phone"
    with scenarios {
  subscribers = "\u{feff}Name;Number;Village;SIM;Notes\r\n"
    + "\"Luz; \"\"La Güera\"\"\";2101;Talea;334070000000101;x\r\n;;;;\r\n"
    + "Zenón;2203;Tabaá;334070000000102;\r\nCelso;2204;TABAA;334070000000103;\r\n"
  given = files("", groups: "tabaa,2101,Topiles,2203", services: "Talea,066,Policía,yes,2101")
  with_input(given, () => {
    write_file("in/subscribers.csv", subscribers)
    expect run_command("in out --language en") == CommandResult {
      stdout: "Village  Kept  Changed\nTalea       1        1\nTabaá       3        0\n",
      stderr: "oneplan: warning: emergency code 066 won't connect from Tabaá\n",
    }
  })
}

test "input that's refused exits with 1, and nothing is written" with scenarios {
  with_example(() => {
    write_file("in/reserved.csv", "first,last,purpose\n0,9,Everything\n")
    expect_refusal(
      "",
      "oneplan: the reserved ranges and emergency codes leave no room for replacement numbers",
    )

    write_file("in/subscribers.csv", "village,number,name,sim\nTalea,,Rosa,3\n")
    expect_refusal("", "subscribers.csv:2: the number column is empty")
  })
}

test "a missing file exits with 2, so that its rules aren't quietly dropped" with scenarios {
  with_example(() => {
    scenarios.remove_file("in/forwards.csv")
    expect_refusal("", "oneplan: \"in/forwards.csv\": no such file or folder", exit_code: 2)
  })
}

test "ditto marks don't swallow a subscriber, though the first row is short or has two lines"
    with scenarios {
  short = files(phones(rival_phones) + "Tabaá,2302,\",306\nTabaá,4200,\",307,\n").lists.subscribers
  two_lines = """
    village,number,address,name,sim
    Talea,2102,"Calle 1
    Centro",",102
    Talea,2103,Centro,",103
    """
  (subscribers, line) = each((short, 5), (two_lines, 2))
  with_input(samples.only_subscribers(subscribers), () => {
    expect_refusal(
      "",
      "subscribers.csv:{line}: a cell has a line break: remove it, or the stray quote before it",
    )
  })
}

test "a number inside a feature is refused" with scenarios {
  given = files(phones(rival_phones), forwards: "Yaviche,2101,no_answer,feature:voicemail:2101")
  reason = "can't have 0-9, * or #, since a number inside a feature isn't rewritten"
  with_input(given, () => {
    expect_refusal("", "forwards.csv:2: \"feature:voicemail:2101\" {reason}")

    write_input(
      files(phones(rival_phones), services: "Talea,911,Emergencias,yes,feature:siren;2101")
    )
    expect_refusal("", "services.csv:2: \"feature:siren;2101\" {reason}")
  })
}

test "an emergency code that begins another exits with 1" with scenarios {
  services = "Talea,066,Policía,yes,2101\nYaviche,06,Auxilio,yes,2102"
  with_input(files(phones("Talea:2101 Yaviche:2102"), services: services), () => {
    expect_refusal(
      "",
      "oneplan: emergency code 06 begins emergency code 066, and neither may change",
    )
  })
}
