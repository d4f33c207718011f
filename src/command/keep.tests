// Runs with --keep: what's held and retired, and then the earlier plans that are refused.
import csv
import io
import server/scenarios { CommandResult, read_file, run_command, write_file }
import ../samples { files, phones, rival_phones, valley, valley_phones }
import ./harness {
  added, changes, expect_refusal, no_emergency, recorded, saved_files, with_example, with_input,
  write_input,
}

const shared_code = "Talea,*100,Saldo,no,feature:balance\nYaviche,*100,Saldo,no,feature:balance\n"

test "a plan is held as subscribers come and go, and a village joins" with scenarios {
  with_input(valley(services: shared_code), () => {
    expect run_command("in plan1") == CommandResult {
      stdout: """
        Village  Kept  Changed
        Talea       4        0
        Yaviche     3        2
        Tabaá       1        1

        """,
    }

    expect recorded("plan1").size == 11
      and recorded("plan1")[2..6] == [
        "Yaviche,2101,32101,active",
        "Yaviche,2102,32102,active",
        "Yaviche,2150,2150,active",
        "Tabaá,2101,42101,active",
      ]

    // Tabaá now has the most changes, but doesn't get Yaviche's prefix.
    var list = "{valley_phones} Tabaá:2102 Tabaá:2150 Tabaá:2203"
    write_input(valley(list, services: shared_code))
    expect run_command("in plan2 --keep plan1") == CommandResult {
      stdout: """
        Village  Held  Kept  Changed  Retired
        Talea       4     0        0        0
        Yaviche     5     0        0        0
        Tabaá       2     1        2        0

        """,
    }

    expect added("plan1", "plan2")
      == ["Tabaá,2102,42102,active", "Tabaá,2150,42150,active", "Tabaá,2203,2203,active"]

    // Lachixila joins with Oswaldo's new number, and Inés leaves.
    list = "Lachixila:32101 Lachixila:210 Lachixila:2300 " + list.replace("Yaviche:2102", "")
    groups = "Lachixila,2203,Clínica,32101 2300"
    services =
      shared_code + "Lachixila,911,Emergencias,yes,2203\nLachixila,*100,Saldo,no,feature:balance"
    write_input(valley(list, groups, services))
    expect run_command("in plan3 --keep plan2") == CommandResult {
      stdout: """
        Village    Held  Kept  Changed  Retired
        Lachixila     0     3        3        0
        Talea         4     0        0        0
        Yaviche       4     0        0        1
        Tabaá         5     0        0        0

        """,
      stderr: "oneplan: warning: 32102 is retired, since Yaviche no longer lists 2102\n",
    }

    expect added("plan2", "plan3") == [
      "Lachixila,32101,532101,active",
      "Lachixila,210,5210,active",
      "Lachixila,2300,2300,active",
      "Lachixila,2203,52203,active",
      "Lachixila,911,911,active",
      "Lachixila,*100,*100,active",
      "Yaviche,2102,32102,retired",
    ]
    expect scenarios.holds(
      read_file("plan3/shortcuts.txt"),
      "\n32101  532101  Person 0  Llama a Person 5 (Yaviche)\n",
    )

    // Somebody else gets her old number, but not the one that was published.
    list += " Yaviche:2102"
    write_input(valley(list, groups, services))
    expect run_command("in plan4 --keep plan3") == CommandResult {
      stdout: """
        Village    Held  Kept  Changed  Retired
        Lachixila     6     0        0        0
        Talea         4     0        0        0
        Yaviche       4     0        1        0
        Tabaá         5     0        0        0

        """,
    }

    expect added("plan3", "plan4") == ["Yaviche,2102,62102,active"]
    expect recorded("plan4").has("Yaviche,2102,32102,retired")

    write_input(valley(list, groups, services, reserved: "6,6,Radio"))
    expect_refusal(
      "--keep plan4",
      """
        oneplan: Yaviche's 2102 can't keep 62102: it clashes with a reserved range
        oneplan: to let a line move, mark its row retired in numbers.csv
        """,
    )

    marked = io.read_text("plan4/numbers.csv").replace("62102,active", "62102,retired")
    write_file("plan4/numbers.csv", marked)
    expect run_command("in plan5 --keep plan4").exit_code == 0
    expect added("plan4", "plan5") == ["Yaviche,2102,72102,active"]
  })
}

test "a held number stays though its old one is free, and a joining village shares a held code"
    with scenarios {
  given = files(
    phones("Talea:2101 Yaviche:2101 Yaviche:8001 Tabaá:2203"),
    services: """
      Talea,911,Emergencias,yes,2101
      Talea,*100,Saldo,no,feature:balance
      Yaviche,911,Emergencias,yes,8001
      Yaviche,*100,Saldo,no,feature:balance
      Tabaá,911,Emergencias,yes,2203
      Tabaá,*100,Saldo,no,feature:balance
      """,
    reserved: "*100,*199,Operador",
    earlier: """
      Talea,2101,2101,active
      Talea,911,911,active
      Talea,*100,*200,active
      YAVICHE,8001,48001,active
      YAVICHE,911,911,active
      YAVICHE,*100,*200,active
      YAVICHE,2203,2203,retired
      """,
  )
  with_input(given, () => {
    expect run_command("in out --keep before") == CommandResult {
      stdout: """
        Village  Held  Kept  Changed  Retired
        Talea       3     0        0        0
        Yaviche     3     0        1        0
        Tabaá       0     2        1        0

        """,
    }

    expect changes() == ["Talea *100 *200", "Yaviche 2101 42101", "Yaviche 8001 48001"]
    expect recorded("out").filter(row => row.contains("*100"))
      == ["Talea,*100,*200,active", "Yaviche,*100,*200,active", "Tabaá,*100,*200,active"]
  })
}

test "a rerun on the same input writes the same files, and leaves the held plan alone"
    with scenarios {
  with_example(() => {
    expect run_command("in before").exit_code == 0
    first = saved_files("before")
    expect run_command("in out --keep before").exit_code == 0
    expect run_command("in before --keep before").exit_code == 3
    expect saved_files() == first and saved_files("before") == first
  })
}

test "a row that's retired by hand isn't lost" with scenarios {
  with_input(files(phones(rival_phones)), () => {
    expect run_command("in before --prefix Yaviche=5 --prefix Tabaá=4").exit_code == 0
    write_input(
      files(
        phones(rival_phones),
        forwards: "Talea,2101,no_answer,feature:buzón_de_voz",
        earlier: "Talea,2101,2101,active\nYaviche,2101,52101,retired\nTabaá,2101,42101,active",
      )
    )
    expect run_command("in out --keep before").stdout == """
      Village  Held  Kept  Changed  Retired
      Talea       1     0        0        0
      Yaviche     0     0        1        0
      Tabaá       1     0        0        0

      """
  })
}

test "a former number isn't given out once its row has left the list" with scenarios {
  list = "Talea:2101 Talea:2103 Yaviche:2101"
  with_input(files(phones(list) + "Talea,42103,,,former"), () => {
    expect run_command("in plan1 --prefix Yaviche=4") == CommandResult {
      stdout: """
        Village  Kept  Changed
        Talea       2        0
        Yaviche     0        1

        """,
      stderr: no_emergency,
    }

    write_input(files(phones("{list} Yaviche:2103")))
    expect run_command("in plan2 --keep plan1 --prefix Yaviche=4") == CommandResult {
      stdout: """
        Village  Held  Kept  Changed  Retired
        Talea       2     0        0        0
        Yaviche     1     0        1        0

        """,
      stderr: no_emergency
        + "oneplan: warning: Yaviche's 2103 can't go behind 4, and becomes 32103\n",
    }

    expect recorded("plan1").last() == "Talea,42103,42103,retired"
    expect recorded("plan2").last() == "Talea,42103,42103,retired"
  })
}

test "a plan isn't held if a shared code now differs, or a village has gone" with scenarios {
  with_input(valley(services: shared_code), () => {
    expect run_command("in plan1").exit_code == 0

    write_input(valley(services: "Talea,*100,Saldo,no,feature:balance\nYaviche,*100,Saldo,no,2150"))
    expect_refusal(
      "--keep plan1",
      """
        oneplan: Talea's *100 can't keep *100: it would be shared by lines that aren't the same
        oneplan: Yaviche's *100 can't keep *100: it would be shared by lines that aren't the same
        oneplan: to let a line move, mark its row retired in numbers.csv
        """,
    )

    var fewer = valley(valley_phones.replace("Tabaá:2101", ""), services: shared_code)
    fewer.lists.services = fewer.lists.services.replace("Tabaá,911,Emergencias,yes,2101\n", "")
    write_input(fewer)
    expect_refusal(
      "--keep plan1",
      "numbers.csv:7: Tabaá has active rows, but isn't in subscribers.csv",
    )
  })
}

test "a plan with no numbers.csv exits with 2, and isn't taken for an empty one" with scenarios {
  with_example(() => {
    write_file("before/exchange.csv", "from an older version")
    expect_refusal(
      "--keep before",
      "oneplan: \"before/numbers.csv\": no such file or folder",
      exit_code: 2,
    )
  })
}

test "an exchange.csv that can't be read exits with 2, and isn't taken for none" with scenarios {
  with_input(files(phones(rival_phones), earlier: ""), () => {
    write_file("before/exchange.csv", [0xff])
    ran = run_command("in out --keep before")
    expect ran.exit_code == 2 and ran.stderr.starts_with("oneplan: \"before/exchange.csv\": ")
    expect not io.exists("out")
  })
}

test "a numbers.csv that has lost its last rows is refused" with scenarios {
  with_input(files(phones(rival_phones)), () => {
    expect run_command("in before --prefix Yaviche=5 --prefix Tabaá=4").exit_code == 0
    write_input(files(phones(rival_phones), earlier: "Talea,2101,2101,active"))
    expect_refusal(
      "--keep before",
      """
        exchange.csv:3: 42101 was published, but has no row in numbers.csv
        exchange.csv:4: 52101 was published, but has no row in numbers.csv
        """,
    )
  })
}

type Losses = List<u8> where it.size <= 30

test "whichever rows numbers.csv loses, each number rings as it did or each lost one is named" (
  losses: Losses,
) with scenarios {
  with_example(() => {
    expect run_command("in before --prefix Yaviche=5").exit_code == 0
    var rows = csv.rows(io.read_text("before/numbers.csv"), ',')
    for loss in losses {
      if rows.size > 1 { _ = rows.remove(1 + Int(loss) % (rows.size - 1)) }
    }

    write_file("before/numbers.csv", rows.map(row => row.join(",")).join("\n"))
    ran = run_command("in out --keep before")

    imported = io.read_text("before/exchange.csv")
    lost =
      Set.of(csv.rows(imported, ',').map(row => row[0])).difference(Set.of(rows.map(row => row[2])))
    if lost.is_empty() {
      expect ran.exit_code == 0 and read_file("out/exchange.csv") == imported
    } else {
      expect ran.exit_code == 1 and not io.exists("out")
      expect ran.stderr.lines().map(line => "{line.words().list()[1]}") == lost.keys().sorted()
    }
  })
}
