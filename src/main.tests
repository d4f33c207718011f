// These tests run the real main on a simulated machine, with the example in the folder in/.
import server/scenarios {
  CommandResult, check_all_or_nothing, check_concurrent, read_file, run_command, write_file,
}

const example = embed "../example/"

fn with_tool(scene: fn()) {
  scenarios.run(main, autostart: false, () => {
    for (name, contents) in example { write_file("in/{name}", contents) }
    scene()
  })
}

test "the example is merged" with scenarios {
  with_tool(() => {
    expect run_command("in out") == CommandResult {
      stdout: """
        Village  Kept  Changed
        Talea      10        0
        Yaviche     4        5
        Tabaá       4        4

        """,
      stderr: "oneplan: warning: emergency code 066 won't connect from Yaviche, Tabaá\n",
    }

    expect scenarios.holds(
      read_file("out/exchange.csv"),
      "\n911,Yaviche,emergency,Emergencias,911,dialed,4200\n",
    )
  })
}

test "a plan with no emergency code gets a warning" with scenarios {
  with_tool(() => {
    write_file("in/services.csv", "village,code,name,emergency,to\n")
    expect run_command("in out").stderr == "oneplan: warning: no village has an emergency code\n"
  })
}

test "the pages are in Spanish, unless English is asked for" with scenarios {
  with_tool(() => {
    expect run_command("in es").exit_code == 0 and run_command("in en --language en").exit_code == 0
    expect scenarios.holds(read_file("es/shortcuts.txt"), "Llama a Clínica (Talea)")
    expect scenarios.holds(read_file("en/shortcuts.txt"), "Calls Clínica (Talea)")
    expect scenarios.holds(read_file("es/directory-tabaa.txt"), "52150  (antes 2150)")
    expect scenarios.holds(read_file("en/directory-tabaa.txt"), "52150  (was 2150)")
  })
}

test "input that's refused exits with 1, and nothing is written" with scenarios {
  with_tool(() => {
    write_file("in/reserved.csv", "first,last,purpose\n0,9,Everything\n")
    expect run_command("in out") == CommandResult {
      exit_code: 1,
      stderr: "oneplan: the reserved ranges and emergency codes leave no room for replacement numbers\n",
    }

    write_file("in/subscribers.csv", "village,number,name,sim\nTalea,,Rosa,3\n")
    expect run_command("in out")
      == CommandResult { exit_code: 1, stderr: "subscribers.csv:2: the number column is empty\n" }
    expect read_file("out/exchange.csv") is none
  })
}

test "a missing file exits with 2, so that its rules aren't quietly dropped" with scenarios {
  with_tool(() => {
    scenarios.remove_file("in/forwards.csv")
    expect run_command("in out") == CommandResult {
      exit_code: 2,
      stderr: "oneplan: \"in/forwards.csv\": no such file or folder\n",
    }
  })
}

test "a folder that has files in it is never replaced" with scenarios {
  with_tool(() => {
    write_file("out/exchange.csv", "earlier")
    expect run_command("in out") == CommandResult {
      exit_code: 3,
      stderr: "oneplan: can't write the plan: \"out\": it already exists\n",
    }

    expect read_file("out/exchange.csv") == "earlier"
    expect run_command("in in").exit_code == 3
  })
}

test "whatever fails, there's a whole plan or none" with scenarios {
  with_tool(() => check_all_or_nothing("in out"))
}

test "two runs at once act as if one ran after the other" with scenarios {
  with_tool(() => check_concurrent("in out", "in out"))
}
