// These tests run the real main on a simulated machine, with its input in the folder in/.
import csv
import server/scenarios {
  CommandResult, check_all_or_nothing, check_concurrent, read_file, run_command, write_file,
}
import ./command/harness {
  added, changes, expect_refusal, no_emergency, recorded, saved_files, with_example, with_input,
  write_input,
}
import ./samples { files, phones, rival_phones, valley, valley_phones }

test "the example is merged" with scenarios {
  with_example(() => {
    expect run_command("in out") == CommandResult {
      stdout: """
        Village  Kept  Changed
        Talea      10        0
        Yaviche     4        5
        Tabaá       4        4

        """,
      stderr: "oneplan: warning: emergency code 066 won't connect from Yaviche, Tabaá\n",
    }

    expect scenarios.holds(
      read_file("out/exchange.csv"),
      "\n911,Yaviche,emergency,Emergencias,911,dialed,4200\n",
    )
  })
}

test "a plan with no emergency code gets a warning" with scenarios {
  with_example(() => {
    write_file("in/services.csv", "village,code,name,emergency,to\n")
    expect run_command("in out").stderr == "oneplan: warning: no village has an emergency code\n"
  })
}

test "the pages are in Spanish, unless English is asked for" with scenarios {
  with_example(() => {
    expect run_command("in es").exit_code == 0 and run_command("in en --language en").exit_code == 0
    expect scenarios.holds(read_file("es/shortcuts.txt"), "Llama a Clínica (Talea)")
    expect scenarios.holds(read_file("en/shortcuts.txt"), "Calls Clínica (Talea)")
    expect scenarios.holds(read_file("es/directory-tabaa.txt"), "52150  (antes 2150)")
    expect scenarios.holds(read_file("en/directory-tabaa.txt"), "52150  (was 2150)")
  })
}

test "input that's refused exits with 1, and nothing is written" with scenarios {
  with_example(() => {
    write_file("in/reserved.csv", "first,last,purpose\n0,9,Everything\n")
    expect_refusal(
      "",
      "oneplan: the reserved ranges and emergency codes leave no room for replacement numbers",
    )

    write_file("in/subscribers.csv", "village,number,name,sim\nTalea,,Rosa,3\n")
    expect_refusal("", "subscribers.csv:2: the number column is empty")
  })
}

test "a missing file exits with 2, so that its rules aren't quietly dropped" with scenarios {
  with_example(() => {
    scenarios.remove_file("in/forwards.csv")
    expect_refusal("", "oneplan: \"in/forwards.csv\": no such file or folder", exit_code: 2)
  })
}

test "a folder that has files in it is never replaced" with scenarios {
  with_example(() => {
    write_file("out/exchange.csv", "earlier")
    expect run_command("in out") == CommandResult {
      exit_code: 3,
      stderr: "oneplan: can't write the plan: \"out\": it already exists\n",
    }

    expect read_file("out/exchange.csv") == "earlier"
    expect run_command("in in").exit_code == 3
  })
}

test "whatever fails, there's a whole plan or none" with scenarios {
  with_example(() => check_all_or_nothing("in out"))
}

test "two runs at once act as if one ran after the other" with scenarios {
  with_example(() => check_concurrent("in out", "in out"))
}

test "a code isn't replaced by the handset's command for call forwarding" with scenarios {
  services = "Talea,*11#,Tienda,no,501\nYaviche,*11#,Agencia,no,502"
  with_input(files(phones("Talea:501 Yaviche:502"), services: services), () => {
    expect run_command("in out").stdout == """
      Village  Kept  Changed
      Talea       2        0
      Yaviche     1        1

      """
    expect changes() == ["Yaviche *11# *41#"]
  })
}

test "a code that only looks like a command is given out, and a village keeps its own"
    with scenarios {
  services = """
    Talea,*20#,Oficina,no,501
    Talea,*#96#,Avisos,no,501
    Talea,*51,Taxi,no,501
    Talea,*110#,Molino,no,501
    Yaviche,*20#,Oficina,no,502
    Yaviche,*#96#,Avisos,no,502
    Yaviche,*51,Taxi,no,502
    Yaviche,*110#,Molino,no,502
    Yaviche,*43#,Llamada en espera,no,feature:waiting
    """
  with_input(files(phones("Talea:501 Yaviche:502"), services: services), () => {
    expect run_command("in out").stdout == """
      Village  Kept  Changed
      Talea       5        0
      Yaviche     2        4

      """
    expect changes()
      == ["Yaviche *#96# *#16#", "Yaviche *110# *210#", "Yaviche *20# *40#", "Yaviche *51 *61"]
  })
}

test "there's no room if all that's left is a handset command" with scenarios {
  given = files(
    "Talea,501,,,former\nYaviche,502,,,former",
    services: "Talea,*11#,Saldo,no,feature:balance\nYaviche,*11#,Buzón,no,feature:voicemail",
    reserved: "0,9,Exterior\n*0,*0,Central\n*10,*10,Central\n*12,*19,Central\n*3,*9,Central",
  )
  with_input(given, () => {
    expect_refusal(
      "",
      "oneplan: the reserved ranges and emergency codes leave no room for replacement numbers",
    )
  })
}

test "91 and 1120 move, though nobody lists 911 or 112" with scenarios {
  subscribers = phones("Talea:91 Talea:1120 Talea:1130 Talea:501")
  with_input(files(subscribers, forwards: "Talea,501,busy,1120"), () => {
    expect run_command("in out --language en") == CommandResult {
      stdout: "Village  Kept  Changed\nTalea       2        2\n",
      stderr: "oneplan: warning: no village has an emergency code\n",
    }

    expect read_file("out/exchange.csv") == """
      number,village,kind,name,old_number,when,to
      1130,Talea,phone,Person 2,1130,dialed,sim:2
      21120,Talea,phone,Person 1,1120,dialed,sim:1
      291,Talea,phone,Person 0,91,dialed,sim:0
      501,Talea,phone,Person 3,501,dialed,sim:3
      501,Talea,phone,Person 3,501,busy,21120

      """
    shortcuts = read_file("out/shortcuts.txt")
    expect scenarios.holds(shortcuts, "\n1120    21120  Person 1  Doesn't connect\n")
    expect scenarios.holds(shortcuts, "\n91      291    Person 0  Doesn't connect\n")
  })
}

test "11 moves, and so doesn't push out another village's 110" with scenarios {
  with_input(files(phones("Talea:11 Yaviche:110")), () => {
    expect run_command("in out").stdout == """
      Village  Kept  Changed
      Talea       0        1
      Yaviche     1        0

      """
    expect changes() == ["Talea 11 211"]
  })
}

test "a group and a service code make way for 911 and 112, but no emergency code does"
    with scenarios {
  given = files(
    phones("Talea:501 Talea:912"),
    groups: "Talea,9112,Clínica,501",
    services: "Talea,1125,Ambulancia,yes,9112\nTalea,1120,Taxi,no,912",
  )
  with_input(given, () => {
    expect run_command("in out")
      == CommandResult { stdout: "Village  Kept  Changed\nTalea       3        2\n" }
    expect changes() == ["Talea 1120 21120", "Talea 9112 29112"]
    expect scenarios.holds(
      read_file("out/exchange.csv"),
      "\n1125,Talea,emergency,Ambulancia,1125,dialed,29112\n",
    )
  })
}

fn by_name(documents: [Document]) -> List<(Text, Text)> {
  documents.map(document => (document.name, document.text)).sorted()
}

test "the folder has each of the plan's files, whole, and no others" with scenarios {
  given = files(phones("Talea:2101 Yaviche:2101 Tabaá:2101 Tabaá:2203"), services: """
    Talea,911,Emergencias,yes,2101
    Yaviche,911,Emergencias,yes,2101
    Tabaá,911,Emergencias,yes,2101
    """)
  with_input(given, () => {
    expect run_command("in out") == CommandResult {
      stdout: """
        Village  Kept  Changed
        Talea       2        0
        Yaviche     1        1
        Tabaá       2        1

        """,
    }

    expect saved_files().map(((name, _)) => name) == [
      "directory-tabaa.txt",
      "directory-talea.txt",
      "directory-yaviche.txt",
      "exchange.csv",
      "numbers.csv",
      "shortcuts.txt",
    ]
    expect saved_files() == by_name(merging.documents(merging.make_plan(given), :es))
  })
}

// Each text is repeated, so that some are far longer than a buffer.
test "any documents are saved just as they are" (texts: List<(Text, u16)>) with scenarios {
  var documents = List<Document>()
  for at, (text, size) in texts {
    documents.push(Document { name: "{at}.txt", text: text.repeat(size / (text.size + 1) + 1) })
  }

  scenarios.run(main, autostart: false, () => {
    save("out", documents)
    expect saved_files() == by_name(documents)
  })
}

const shared_code = "Talea,*100,Saldo,no,feature:balance\nYaviche,*100,Saldo,no,feature:balance\n"

test "a plan is held as subscribers come and go, and a village joins" with scenarios {
  with_input(valley(services: shared_code), () => {
    expect run_command("in plan1") == CommandResult {
      stdout: """
        Village  Kept  Changed
        Talea       4        0
        Yaviche     3        2
        Tabaá       1        1

        """,
    }

    expect recorded("plan1").size == 11
      and recorded("plan1")[2..6] == [
        "Yaviche,2101,32101,active",
        "Yaviche,2102,32102,active",
        "Yaviche,2150,2150,active",
        "Tabaá,2101,42101,active",
      ]

    // Tabaá now has the most changes, but doesn't get Yaviche's prefix.
    var list = "{valley_phones} Tabaá:2102 Tabaá:2150 Tabaá:2203"
    write_input(valley(list, services: shared_code))
    expect run_command("in plan2 --keep plan1") == CommandResult {
      stdout: """
        Village  Held  Kept  Changed  Retired
        Talea       4     0        0        0
        Yaviche     5     0        0        0
        Tabaá       2     1        2        0

        """,
    }

    expect added("plan1", "plan2")
      == ["Tabaá,2102,42102,active", "Tabaá,2150,42150,active", "Tabaá,2203,2203,active"]

    // Lachixila joins with Oswaldo's new number, and Inés leaves.
    list = "Lachixila:32101 Lachixila:210 Lachixila:2300 " + list.replace("Yaviche:2102", "")
    groups = "Lachixila,2203,Clínica,32101 2300"
    services =
      shared_code + "Lachixila,911,Emergencias,yes,2203\nLachixila,*100,Saldo,no,feature:balance"
    write_input(valley(list, groups, services))
    expect run_command("in plan3 --keep plan2") == CommandResult {
      stdout: """
        Village    Held  Kept  Changed  Retired
        Lachixila     0     3        3        0
        Talea         4     0        0        0
        Yaviche       4     0        0        1
        Tabaá         5     0        0        0

        """,
      stderr: "oneplan: warning: 32102 is retired, since Yaviche no longer lists 2102\n",
    }

    expect added("plan2", "plan3") == [
      "Lachixila,32101,532101,active",
      "Lachixila,210,5210,active",
      "Lachixila,2300,2300,active",
      "Lachixila,2203,52203,active",
      "Lachixila,911,911,active",
      "Lachixila,*100,*100,active",
      "Yaviche,2102,32102,retired",
    ]
    expect scenarios.holds(
      read_file("plan3/shortcuts.txt"),
      "\n32101  532101  Person 0  Llama a Person 5 (Yaviche)\n",
    )

    // Somebody else gets her old number, but not the one that was published.
    list += " Yaviche:2102"
    write_input(valley(list, groups, services))
    expect run_command("in plan4 --keep plan3") == CommandResult {
      stdout: """
        Village    Held  Kept  Changed  Retired
        Lachixila     6     0        0        0
        Talea         4     0        0        0
        Yaviche       4     0        1        0
        Tabaá         5     0        0        0

        """,
    }

    expect added("plan3", "plan4") == ["Yaviche,2102,62102,active"]
    expect recorded("plan4").has("Yaviche,2102,32102,retired")

    write_input(valley(list, groups, services, reserved: "6,6,Radio"))
    expect_refusal(
      "--keep plan4",
      """
        oneplan: Yaviche's 2102 can't keep 62102: it clashes with a reserved range
        oneplan: to let a line move, mark its row retired in numbers.csv
        """,
    )

    marked = io.read_text("plan4/numbers.csv").replace("62102,active", "62102,retired")
    write_file("plan4/numbers.csv", marked)
    expect run_command("in plan5 --keep plan4").exit_code == 0
    expect added("plan4", "plan5") == ["Yaviche,2102,72102,active"]
  })
}

test "a plan isn't held if a shared code now differs, or a village has gone" with scenarios {
  with_input(valley(services: shared_code), () => {
    expect run_command("in plan1").exit_code == 0

    write_input(valley(services: "Talea,*100,Saldo,no,feature:balance\nYaviche,*100,Saldo,no,2150"))
    expect_refusal(
      "--keep plan1",
      """
        oneplan: Talea's *100 can't keep *100: it would be shared by lines that aren't the same
        oneplan: Yaviche's *100 can't keep *100: it would be shared by lines that aren't the same
        oneplan: to let a line move, mark its row retired in numbers.csv
        """,
    )

    var fewer = valley(valley_phones.replace("Tabaá:2101", ""), services: shared_code)
    fewer.lists.services = fewer.lists.services.replace("Tabaá,911,Emergencias,yes,2101\n", "")
    write_input(fewer)
    expect_refusal(
      "--keep plan1",
      "numbers.csv:7: Tabaá has active rows, but isn't in subscribers.csv",
    )
  })
}

test "a held number stays though its old one is free, and a joining village shares a held code"
    with scenarios {
  given = files(
    phones("Talea:2101 Yaviche:2101 Yaviche:8001 Tabaá:2203"),
    services: """
      Talea,911,Emergencias,yes,2101
      Talea,*100,Saldo,no,feature:balance
      Yaviche,911,Emergencias,yes,8001
      Yaviche,*100,Saldo,no,feature:balance
      Tabaá,911,Emergencias,yes,2203
      Tabaá,*100,Saldo,no,feature:balance
      """,
    reserved: "*100,*199,Operador",
    earlier: """
      Talea,2101,2101,active
      Talea,911,911,active
      Talea,*100,*200,active
      YAVICHE,8001,48001,active
      YAVICHE,911,911,active
      YAVICHE,*100,*200,active
      YAVICHE,2203,2203,retired
      """,
  )
  with_input(given, () => {
    expect run_command("in out --keep before") == CommandResult {
      stdout: """
        Village  Held  Kept  Changed  Retired
        Talea       3     0        0        0
        Yaviche     3     0        1        0
        Tabaá       0     2        1        0

        """,
    }

    expect changes() == ["Talea *100 *200", "Yaviche 2101 42101", "Yaviche 8001 48001"]
    expect recorded("out").filter(row => row.contains("*100"))
      == ["Talea,*100,*200,active", "Yaviche,*100,*200,active", "Tabaá,*100,*200,active"]
  })
}

test "a rerun on the same input writes the same files, and leaves the held plan alone"
    with scenarios {
  with_example(() => {
    expect run_command("in before").exit_code == 0
    first = saved_files("before")
    expect run_command("in out --keep before").exit_code == 0
    expect run_command("in before --keep before").exit_code == 3
    expect saved_files() == first and saved_files("before") == first
  })
}

test "a plan with no numbers.csv exits with 2, and isn't taken for an empty one" with scenarios {
  with_example(() => {
    write_file("before/exchange.csv", "from an older version")
    expect_refusal(
      "--keep before",
      "oneplan: \"before/numbers.csv\": no such file or folder",
      exit_code: 2,
    )
  })
}

test "whatever fails in a rerun, there's a whole plan or none" with scenarios {
  set_time_limit(120s)
  with_example(() => {
    expect run_command("in before").exit_code == 0
    check_all_or_nothing("in out --keep before")
  })
}

test "villages choose their prefixes, which later plans know only by the held numbers"
    with scenarios {
  groups = "Talea,200,Clínica,2103\nYaviche,200,Casa de salud,2101 2150"
  services = "Talea,*20,Tienda,no,2102\nYaviche,*20,Agencia,no,2150\n"
  first = "{valley_phones} Talea:2103"
  with_input(valley(first, groups, services), () => {
    expect run_command("in out --prefix Yaviche=7") == CommandResult {
      stdout: """
        Village  Kept  Changed
        Talea       6        0
        Yaviche     2        4
        Tabaá       1        1

        """,
    }

    expect Set.of(changes()).keys() == [
      "Yaviche *20 *30",
      "Tabaá 2101 32101",
      "Yaviche 200 7200",
      "Yaviche 2101 72101",
      "Yaviche 2102 72102",
    ]
    expect scenarios.holds(read_file("out/directory-yaviche.txt"), "se marca 7 y luego")

    list = first.replace("Yaviche:2102", "") + " Yaviche:2103"
    write_input(valley(list, groups, services))
    expect run_command("in plan2 --keep out") == CommandResult {
      stdout: """
        Village  Held  Kept  Changed  Retired
        Talea       6     0        0        0
        Yaviche     5     0        1        1
        Tabaá       2     0        0        0

        """,
      stderr: "oneplan: warning: 72102 is retired, since Yaviche no longer lists 2102\n",
    }

    expect added("out", "plan2") == ["Yaviche,2103,72103,active", "Yaviche,2102,72102,retired"]

    joined = "{list} Lachixila:2101 Lachixila:2300"
    emergency = "Lachixila,911,Emergencias,yes,2101"
    write_input(valley("{joined} Tabaá:2102", groups, services + emergency))
    expect run_command("in plan3 --keep plan2 --prefix TABAA=55 --prefix Lachixila=6")
      == CommandResult {
        stdout: """
          Village    Held  Kept  Changed  Retired
          Talea         6     0        0        0
          Yaviche       6     0        0        0
          Tabaá         2     0        1        0
          Lachixila     0     2        1        0

          """,
      }

    expect added("plan2", "plan3") == [
      "Lachixila,2101,62101,active",
      "Lachixila,2300,2300,active",
      "Tabaá,2102,552102,active",
      "Lachixila,911,911,active",
    ]

    write_input(valley(joined, groups, services + emergency))
    expect run_command("in plan4 --keep plan3") == CommandResult {
      stdout: """
        Village    Held  Kept  Changed  Retired
        Talea         6     0        0        0
        Yaviche       6     0        0        0
        Tabaá         2     0        0        1
        Lachixila     3     0        0        0

        """,
      stderr: "oneplan: warning: 552102 is retired, since Tabaá no longer lists 2102\n",
    }
  })
}

test "a choice that isn't needed is set aside, and a shared code follows one that's made"
    with scenarios {
  given = valley(
    "{valley_phones} Talea:2103",
    services: "Yaviche,150,Saldo,no,feature:balance\nTabaá,150,Saldo,no,feature:balance",
    reserved: "150,159,Operador",
  )
  with_input(given, () => {
    expect run_command("in out --prefix Talea=3 --prefix Tabaá=4") == CommandResult {
      stdout: """
        Village  Kept  Changed
        Talea       4        0
        Yaviche     2        3
        Tabaá       1        2

        """,
    }

    expect changes()
      == ["Yaviche 150 4150", "Tabaá 2101 42101", "Yaviche 2101 52101", "Yaviche 2102 52102"]
  })
}

test "a choice by a village that isn't listed exits with 1, and nothing is written" with scenarios {
  with_input(valley(), () => {
    expect_refusal(
      "--prefix Lachixila=7",
      "oneplan: Lachixila chose a prefix, but isn't in subscribers.csv",
    )
  })
}

test "a choice that's malformed or repeated exits with 2, and nothing is written" with scenarios {
  with_input(valley(), () => {
    for (values, message) in [
      ("Yaviche=7*", "takes a village and one to three digits, and not \"Yaviche=7*\""),
      ("Yaviche=7=8", "takes a village and one to three digits, and not \"Yaviche=7=8\""),
      ("Yaviche", "takes NAME=VALUE"),
      ("Yaviche=7 --prefix Tabaá=7", "gives 7 to both Yaviche and Tabaá"),
      ("Lachixila=7 --prefix lachixila=8", "was given twice for lachixila"),
    ] {
      expect_refusal("--prefix {values}", "oneplan: --prefix {message} (see --help)", exit_code: 2)
    }
  })
}

test "each new line that can't go behind its village's choice gets a warning" with scenarios {
  given = files(
    phones("Talea:21 Talea:22 Talea:23 Yaviche:21 Yaviche:22 Yaviche:23") + "Talea,722,,,former",
    services: """
      Talea,911,Emergencias,yes,21
      Yaviche,911,Emergencias,yes,21
      Talea,80,Saldo,no,feature:balance
      Yaviche,80,Saldo,no,feature:balance
      Talea,81,Buzón,no,feature:voicemail
      Yaviche,81,Buzón,no,feature:voicemail
      """,
    reserved: "8,8,Central",
    earlier: "Yaviche,21,421,active\nYaviche,81,481,active",
  )
  with_input(given, () => {
    ran = run_command("in out --keep before --prefix Yaviche=7 --prefix Talea=5")
    expect ran.exit_code == 0
    expect ran.stderr == "oneplan: warning: Yaviche's 22 can't go behind 7, and becomes 322\n"
    expect changes() == [
      "Yaviche 22 322",
      "Yaviche 21 421",
      "Talea 81 481",
      "Talea 80 580",
      "Yaviche 23 723",
    ]
  })
}

test "ditto marks don't swallow a subscriber, though the first row is short or has two lines"
    with scenarios {
  short = files(phones(rival_phones) + "Tabaá,2302,\",306\nTabaá,4200,\",307,\n").lists.subscribers
  two_lines = """
    village,number,address,name,sim
    Talea,2102,"Calle 1
    Centro",",102
    Talea,2103,Centro,",103
    """
  (subscribers, line) = each((short, 5), (two_lines, 2))
  with_input(samples.only_subscribers(subscribers), () => {
    expect_refusal(
      "",
      "subscribers.csv:{line}: a cell has a line break: remove it, or the stray quote before it",
    )
  })
}

test "a numbers.csv that has lost its last rows is refused" with scenarios {
  with_input(files(phones(rival_phones)), () => {
    expect run_command("in before --prefix Yaviche=5 --prefix Tabaá=4").exit_code == 0
    write_input(files(phones(rival_phones), earlier: "Talea,2101,2101,active"))
    expect_refusal(
      "--keep before",
      """
        exchange.csv:3: 42101 was published, but has no row in numbers.csv
        exchange.csv:4: 52101 was published, but has no row in numbers.csv
        """,
    )
  })
}

test "a row that's retired by hand isn't lost" with scenarios {
  with_input(files(phones(rival_phones)), () => {
    expect run_command("in before --prefix Yaviche=5 --prefix Tabaá=4").exit_code == 0
    write_input(
      files(
        phones(rival_phones),
        forwards: "Talea,2101,no_answer,feature:buzón_de_voz",
        earlier: "Talea,2101,2101,active\nYaviche,2101,52101,retired\nTabaá,2101,42101,active",
      )
    )
    expect run_command("in out --keep before").stdout == """
      Village  Held  Kept  Changed  Retired
      Talea       1     0        0        0
      Yaviche     0     0        1        0
      Tabaá       1     0        0        0

      """
  })
}

test "an exchange.csv that can't be read exits with 2, and isn't taken for none" with scenarios {
  with_input(files(phones(rival_phones), earlier: ""), () => {
    write_file("before/exchange.csv", [0xff])
    ran = run_command("in out --keep before")
    expect ran.exit_code == 2 and ran.stderr.starts_with("oneplan: \"before/exchange.csv\": ")
    expect not io.exists("out")
  })
}

type Losses = List<u8> where it.size <= 30

test "whichever rows numbers.csv loses, each number rings as it did or each lost one is named" (
  losses: Losses,
) with scenarios {
  with_example(() => {
    expect run_command("in before --prefix Yaviche=5").exit_code == 0
    var rows = csv.rows(io.read_text("before/numbers.csv"), ',')
    for loss in losses {
      if rows.size > 1 { _ = rows.remove(1 + Int(loss) % (rows.size - 1)) }
    }

    write_file("before/numbers.csv", rows.map(row => row.join(",")).join("\n"))
    ran = run_command("in out --keep before")

    imported = io.read_text("before/exchange.csv")
    lost =
      Set.of(csv.rows(imported, ',').map(row => row[0])).difference(Set.of(rows.map(row => row[2])))
    if lost.is_empty() {
      expect ran.exit_code == 0 and read_file("out/exchange.csv") == imported
    } else {
      expect ran.exit_code == 1 and not io.exists("out")
      expect ran.stderr.lines().map(line => "{line.words().list()[1]}") == lost.keys().sorted()
    }
  })
}

test "a number inside a feature is refused" with scenarios {
  given = files(phones(rival_phones), forwards: "Yaviche,2101,no_answer,feature:voicemail:2101")
  reason = "can't have 0-9, * or #, since a number inside a feature isn't rewritten"
  with_input(given, () => {
    expect_refusal("", "forwards.csv:2: \"feature:voicemail:2101\" {reason}")

    write_input(
      files(phones(rival_phones), services: "Talea,911,Emergencias,yes,feature:siren;2101")
    )
    expect_refusal("", "services.csv:2: \"feature:siren;2101\" {reason}")
  })
}

test "a village that joins can't choose another's held prefix" with scenarios {
  list = "Talea:2101 Talea:2103 Yaviche:2101"
  former = "Talea,42103,,,former"
  with_input(files(phones(list) + former), () => {
    expect run_command("in before --prefix Yaviche=4").exit_code == 0
    write_input(files(phones("{list} Talea:2203 Yaviche:2203 Lachixila:2203") + former))
    for vote in ["", "--prefix Yaviche=7"] {
      expect_refusal(
        "--keep before --prefix Lachixila=4 {vote}",
        "oneplan: Lachixila can't choose 4: it's Yaviche's held prefix",
      )
    }
  })
}

test "a former number isn't given out once its row has left the list" with scenarios {
  list = "Talea:2101 Talea:2103 Yaviche:2101"
  with_input(files(phones(list) + "Talea,42103,,,former"), () => {
    expect run_command("in plan1 --prefix Yaviche=4") == CommandResult {
      stdout: """
        Village  Kept  Changed
        Talea       2        0
        Yaviche     0        1

        """,
      stderr: no_emergency,
    }

    write_input(files(phones("{list} Yaviche:2103")))
    expect run_command("in plan2 --keep plan1 --prefix Yaviche=4") == CommandResult {
      stdout: """
        Village  Held  Kept  Changed  Retired
        Talea       2     0        0        0
        Yaviche     1     0        1        0

        """,
      stderr: no_emergency
        + "oneplan: warning: Yaviche's 2103 can't go behind 4, and becomes 32103\n",
    }

    expect recorded("plan1").last() == "Talea,42103,42103,retired"
    expect recorded("plan2").last() == "Talea,42103,42103,retired"
  })
}

test "a spreadsheet's lists are merged, and a group keeps its number before a phone"
    with scenarios {
  subscribers = "\u{feff}Name;Number;Village;SIM;Notes\r\n"
    + "\"Luz; \"\"La Güera\"\"\";2101;Talea;334070000000101;x\r\n;;;;\r\n"
    + "Zenón;2203;Tabaá;334070000000102;\r\nCelso;2204;TABAA;334070000000103;\r\n"
  given = files("", groups: "tabaa,2101,Topiles,2203", services: "Talea,066,Policía,yes,2101")
  with_input(given, () => {
    write_file("in/subscribers.csv", subscribers)
    expect run_command("in out --language en") == CommandResult {
      stdout: "Village  Kept  Changed\nTalea       1        1\nTabaá       3        0\n",
      stderr: "oneplan: warning: emergency code 066 won't connect from Tabaá\n",
    }
  })
}

test "a number that would begin another behind the choice gets a picked prefix" with scenarios {
  with_input(files(phones("Talea:2101 Talea:2102 Yaviche:210 Yaviche:2101")), () => {
    expect run_command("in out --prefix Yaviche=7") == CommandResult {
      stdout: "Village  Kept  Changed\nTalea       2        0\nYaviche     0        2\n",
      stderr: no_emergency
        + "oneplan: warning: Yaviche's 210 can't go behind 7, and becomes 3210\n",
    }

    expect changes() == ["Yaviche 210 3210", "Yaviche 2101 72101"]
  })
}

test "a line that gives back the last free digits behind its choice gets a warning" with scenarios {
  reserved = "0,1,\n3,3,\n5,9,\n400,421,\n423,499,"
  with_input(files(phones("Talea:2 Yaviche:22 Tabaá:22"), reserved: reserved), () => {
    expect run_command("in out --prefix Yaviche=4") == CommandResult {
      stdout: """
        Village  Kept  Changed
        Talea       1        0
        Yaviche     0        1
        Tabaá       0        1

        """,
      stderr: no_emergency
        + "oneplan: warning: Yaviche's 22 can't go behind 4, and becomes 422222\n",
    }
  })
}

test "a choice that has become another village's held prefix can't be repeated" with scenarios {
  with_input(files(phones("Talea:2 Yaviche:2"), reserved: "0,1,\n4,9,"), () => {
    expect run_command("in plan1 --prefix Talea=3") == CommandResult {
      stdout: "Village  Kept  Changed\nTalea       1        0\nYaviche     0        1\n",
      stderr: no_emergency,
    }

    expect recorded("plan1") == ["Talea,2,2,active", "Yaviche,2,32,active"]
    expect_refusal(
      "--keep plan1 --prefix Talea=3",
      "oneplan: Talea can't choose 3: it's Yaviche's held prefix",
    )
  })
}

test "an emergency code that begins another exits with 1" with scenarios {
  services = "Talea,066,Policía,yes,2101\nYaviche,06,Auxilio,yes,2102"
  with_input(files(phones("Talea:2101 Yaviche:2102"), services: services), () => {
    expect_refusal(
      "",
      "oneplan: emergency code 06 begins emergency code 066, and neither may change",
    )
  })
}

test "a number that can't be held is reported before a choice that's refused" with scenarios {
  given = files(
    phones("Talea:2101 Yaviche:2101"),
    reserved: "42,42,Radio",
    earlier: "Talea,2101,2101,active\nYaviche,2101,42101,active",
  )
  with_input(given, () => {
    expect_refusal(
      "--keep before --prefix Talea=4",
      """
        oneplan: Yaviche's 2101 can't keep 42101: it clashes with a reserved range
        oneplan: to let a line move, mark its row retired in numbers.csv
        """,
    )
  })
}

test "a plan isn't added to a folder that has other files" with scenarios {
  with_input(files(phones("Talea:2101 Yaviche:2101")), () => {
    write_file("out/notes.txt", "Asamblea\n")
    expect run_command("in out") == CommandResult {
      exit_code: 3,
      stderr: "oneplan: can't write the plan: \"out\": it already exists\n",
    }

    expect saved_files() == [("notes.txt", "Asamblea\n")]
  })
}
