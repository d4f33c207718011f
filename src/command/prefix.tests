// Runs with --prefix: the choices that are followed, those that get a warning, and those refused.
import server/scenarios { CommandResult, read_file, run_command }
import ../samples { files, phones, valley, valley_phones }
import ./harness { added, changes, expect_refusal, no_emergency, recorded, with_input, write_input }

test "villages choose their prefixes, which later plans know only by the held numbers"
    with scenarios {
  groups = "Talea,200,Clínica,2103\nYaviche,200,Casa de salud,2101 2150"
  services = "Talea,*20,Tienda,no,2102\nYaviche,*20,Agencia,no,2150\n"
  first = "{valley_phones} Talea:2103"
  with_input(valley(first, groups, services), () => {
    expect run_command("in out --prefix Yaviche=7") == CommandResult {
      stdout: """
        Village  Kept  Changed
        Talea       6        0
        Yaviche     2        4
        Tabaá       1        1

        """,
    }

    expect Set.of(changes()).keys() == [
      "Yaviche *20 *30",
      "Tabaá 2101 32101",
      "Yaviche 200 7200",
      "Yaviche 2101 72101",
      "Yaviche 2102 72102",
    ]
    expect scenarios.holds(read_file("out/directory-yaviche.txt"), "se marca 7 y luego")

    list = first.replace("Yaviche:2102", "") + " Yaviche:2103"
    write_input(valley(list, groups, services))
    expect run_command("in plan2 --keep out") == CommandResult {
      stdout: """
        Village  Held  Kept  Changed  Retired
        Talea       6     0        0        0
        Yaviche     5     0        1        1
        Tabaá       2     0        0        0

        """,
      stderr: "oneplan: warning: 72102 is retired, since Yaviche no longer lists 2102\n",
    }

    expect added("out", "plan2") == ["Yaviche,2103,72103,active", "Yaviche,2102,72102,retired"]

    joined = "{list} Lachixila:2101 Lachixila:2300"
    emergency = "Lachixila,911,Emergencias,yes,2101"
    write_input(valley("{joined} Tabaá:2102", groups, services + emergency))
    expect run_command("in plan3 --keep plan2 --prefix TABAA=55 --prefix Lachixila=6")
      == CommandResult {
        stdout: """
          Village    Held  Kept  Changed  Retired
          Talea         6     0        0        0
          Yaviche       6     0        0        0
          Tabaá         2     0        1        0
          Lachixila     0     2        1        0

          """,
      }

    expect added("plan2", "plan3") == [
      "Lachixila,2101,62101,active",
      "Lachixila,2300,2300,active",
      "Tabaá,2102,552102,active",
      "Lachixila,911,911,active",
    ]

    write_input(valley(joined, groups, services + emergency))
    expect run_command("in plan4 --keep plan3") == CommandResult {
      stdout: """
        Village    Held  Kept  Changed  Retired
        Talea         6     0        0        0
        Yaviche       6     0        0        0
        Tabaá         2     0        0        1
        Lachixila     3     0        0        0

        """,
      stderr: "oneplan: warning: 552102 is retired, since Tabaá no longer lists 2102\n",
    }
  })
}

test "a choice that isn't needed is set aside, and a shared code follows one that's made"
    with scenarios {
  given = valley(
    "{valley_phones} Talea:2103",
    services: "Yaviche,150,Saldo,no,feature:balance\nTabaá,150,Saldo,no,feature:balance",
    reserved: "150,159,Operador",
  )
  with_input(given, () => {
    expect run_command("in out --prefix Talea=3 --prefix Tabaá=4") == CommandResult {
      stdout: """
        Village  Kept  Changed
        Talea       4        0
        Yaviche     2        3
        Tabaá       1        2

        """,
    }

    expect changes()
      == ["Yaviche 150 4150", "Tabaá 2101 42101", "Yaviche 2101 52101", "Yaviche 2102 52102"]
  })
}

test "each new line that can't go behind its village's choice gets a warning" with scenarios {
  given = files(
    phones("Talea:21 Talea:22 Talea:23 Yaviche:21 Yaviche:22 Yaviche:23") + "Talea,722,,,former",
    services: """
      Talea,911,Emergencias,yes,21
      Yaviche,911,Emergencias,yes,21
      Talea,80,Saldo,no,feature:balance
      Yaviche,80,Saldo,no,feature:balance
      Talea,81,Buzón,no,feature:voicemail
      Yaviche,81,Buzón,no,feature:voicemail
      """,
    reserved: "8,8,Central",
    earlier: "Yaviche,21,421,active\nYaviche,81,481,active",
  )
  with_input(given, () => {
    ran = run_command("in out --keep before --prefix Yaviche=7 --prefix Talea=5")
    expect ran.exit_code == 0
    expect ran.stderr == "oneplan: warning: Yaviche's 22 can't go behind 7, and becomes 322\n"
    expect changes() == [
      "Yaviche 22 322",
      "Yaviche 21 421",
      "Talea 81 481",
      "Talea 80 580",
      "Yaviche 23 723",
    ]
  })
}

test "a number that would begin another behind the choice gets a picked prefix" with scenarios {
  with_input(files(phones("Talea:2101 Talea:2102 Yaviche:210 Yaviche:2101")), () => {
    expect run_command("in out --prefix Yaviche=7") == CommandResult {
      stdout: "Village  Kept  Changed\nTalea       2        0\nYaviche     0        2\n",
      stderr: no_emergency
        + "oneplan: warning: Yaviche's 210 can't go behind 7, and becomes 3210\n",
    }

    expect changes() == ["Yaviche 210 3210", "Yaviche 2101 72101"]
  })
}

test "a line that gives back the last free digits behind its choice gets a warning" with scenarios {
  reserved = "0,1,\n3,3,\n5,9,\n400,421,\n423,499,"
  with_input(files(phones("Talea:2 Yaviche:22 Tabaá:22"), reserved: reserved), () => {
    expect run_command("in out --prefix Yaviche=4") == CommandResult {
      stdout: """
        Village  Kept  Changed
        Talea       1        0
        Yaviche     0        1
        Tabaá       0        1

        """,
      stderr: no_emergency
        + "oneplan: warning: Yaviche's 22 can't go behind 4, and becomes 422222\n",
    }
  })
}

test "a choice that's malformed or repeated exits with 2, and nothing is written" with scenarios {
  with_input(valley(), () => {
    for (values, message) in [
      ("Yaviche=7*", "takes a village and one to three digits, and not \"Yaviche=7*\""),
      ("Yaviche=7=8", "takes a village and one to three digits, and not \"Yaviche=7=8\""),
      ("Yaviche", "takes NAME=VALUE"),
      ("Yaviche=7 --prefix Tabaá=7", "gives 7 to both Yaviche and Tabaá"),
      ("Lachixila=7 --prefix lachixila=8", "was given twice for lachixila"),
    ] {
      expect_refusal("--prefix {values}", "oneplan: --prefix {message} (see --help)", exit_code: 2)
    }
  })
}

test "a choice by a village that isn't listed exits with 1, and nothing is written" with scenarios {
  with_input(valley(), () => {
    expect_refusal(
      "--prefix Lachixila=7",
      "oneplan: Lachixila chose a prefix, but isn't in subscribers.csv",
    )
  })
}

test "a village that joins can't choose another's held prefix" with scenarios {
  list = "Talea:2101 Talea:2103 Yaviche:2101"
  former = "Talea,42103,,,former"
  with_input(files(phones(list) + former), () => {
    expect run_command("in before --prefix Yaviche=4").exit_code == 0
    write_input(files(phones("{list} Talea:2203 Yaviche:2203 Lachixila:2203") + former))
    for vote in ["", "--prefix Yaviche=7"] {
      expect_refusal(
        "--keep before --prefix Lachixila=4 {vote}",
        "oneplan: Lachixila can't choose 4: it's Yaviche's held prefix",
      )
    }
  })
}

test "a choice that has become another village's held prefix can't be repeated" with scenarios {
  with_input(files(phones("Talea:2 Yaviche:2"), reserved: "0,1,\n4,9,"), () => {
    expect run_command("in plan1 --prefix Talea=3") == CommandResult {
      stdout: "Village  Kept  Changed\nTalea       1        0\nYaviche     0        1\n",
      stderr: no_emergency,
    }

    expect recorded("plan1") == ["Talea,2,2,active", "Yaviche,2,32,active"]
    expect_refusal(
      "--keep plan1 --prefix Talea=3",
      "oneplan: Talea can't choose 3: it's Yaviche's held prefix",
    )
  })
}

test "a number that can't be held is reported before a choice that's refused" with scenarios {
  given = files(
    phones("Talea:2101 Yaviche:2101"),
    reserved: "42,42,Radio",
    earlier: "Talea,2101,2101,active\nYaviche,2101,42101,active",
  )
  with_input(given, () => {
    expect_refusal(
      "--keep before --prefix Talea=4",
      """
        oneplan: Yaviche's 2101 can't keep 42101: it clashes with a reserved range
        oneplan: to let a line move, mark its row retired in numbers.csv
        """,
    )
  })
}
