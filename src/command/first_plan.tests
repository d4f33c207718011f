// The numbers, pages and warnings of a run with neither --keep nor --prefix.
import server/scenarios { CommandResult, read_file, run_command, write_file }
import ../samples { files, phones }
import ./harness { changes, expect_refusal, with_example, with_input }

test "the example is merged" with scenarios {
  with_example(() => {
    expect run_command("in out") == CommandResult {
      stdout: """
        Village  Kept  Changed
        Talea      10        0
        Yaviche     4        5
        Tabaá       4        4

        """,
      stderr: "oneplan: warning: emergency code 066 won't connect from Yaviche, Tabaá\n",
    }

    expect scenarios.holds(
      read_file("out/exchange.csv"),
      "\n911,Yaviche,emergency,Emergencias,911,dialed,4200\n",
    )
  })
}

test "a plan with no emergency code gets a warning" with scenarios {
  with_example(() => {
    write_file("in/services.csv", "village,code,name,emergency,to\n")
    expect run_command("in out").stderr == "oneplan: warning: no village has an emergency code\n"
  })
}

test "the pages are in Spanish, unless English is asked for" with scenarios {
  with_example(() => {
    expect run_command("in es").exit_code == 0 and run_command("in en --language en").exit_code == 0
    expect scenarios.holds(read_file("es/shortcuts.txt"), "Llama a Clínica (Talea)")
    expect scenarios.holds(read_file("en/shortcuts.txt"), "Calls Clínica (Talea)")
    expect scenarios.holds(read_file("es/directory-tabaa.txt"), "52150  (antes 2150)")
    expect scenarios.holds(read_file("en/directory-tabaa.txt"), "52150  (was 2150)")
  })
}

test "91 and 1120 move, though nobody lists 911 or 112" with scenarios {
  subscribers = phones("Talea:91 Talea:1120 Talea:1130 Talea:501")
  with_input(files(subscribers, forwards: "Talea,501,busy,1120"), () => {
    expect run_command("in out --language en") == CommandResult {
      stdout: "Village  Kept  Changed\nTalea       2        2\n",
      stderr: "oneplan: warning: no village has an emergency code\n",
    }

    expect read_file("out/exchange.csv") == """
      number,village,kind,name,old_number,when,to
      1130,Talea,phone,Person 2,1130,dialed,sim:2
      21120,Talea,phone,Person 1,1120,dialed,sim:1
      291,Talea,phone,Person 0,91,dialed,sim:0
      501,Talea,phone,Person 3,501,dialed,sim:3
      501,Talea,phone,Person 3,501,busy,21120

      """
    shortcuts = read_file("out/shortcuts.txt")
    expect scenarios.holds(shortcuts, "\n1120    21120  Person 1  Doesn't connect\n")
    expect scenarios.holds(shortcuts, "\n91      291    Person 0  Doesn't connect\n")
  })
}

test "11 moves, and so doesn't push out another village's 110" with scenarios {
  with_input(files(phones("Talea:11 Yaviche:110")), () => {
    expect run_command("in out").stdout == """
      Village  Kept  Changed
      Talea       0        1
      Yaviche     1        0

      """
    expect changes() == ["Talea 11 211"]
  })
}

test "a group and a service code make way for 911 and 112, but no emergency code does"
    with scenarios {
  given = files(
    phones("Talea:501 Talea:912"),
    groups: "Talea,9112,Clínica,501",
    services: "Talea,1125,Ambulancia,yes,9112\nTalea,1120,Taxi,no,912",
  )
  with_input(given, () => {
    expect run_command("in out")
      == CommandResult { stdout: "Village  Kept  Changed\nTalea       3        2\n" }
    expect changes() == ["Talea 1120 21120", "Talea 9112 29112"]
    expect scenarios.holds(
      read_file("out/exchange.csv"),
      "\n1125,Talea,emergency,Ambulancia,1125,dialed,29112\n",
    )
  })
}

test "a code isn't replaced by the handset's command for call forwarding" with scenarios {
  services = "Talea,*11#,Tienda,no,501\nYaviche,*11#,Agencia,no,502"
  with_input(files(phones("Talea:501 Yaviche:502"), services: services), () => {
    expect run_command("in out").stdout == """
      Village  Kept  Changed
      Talea       2        0
      Yaviche     1        1

      """
    expect changes() == ["Yaviche *11# *41#"]
  })
}

test "a code that only looks like a command is given out, and a village keeps its own"
    with scenarios {
  services = """
    Talea,*20#,Oficina,no,501
    Talea,*#96#,Avisos,no,501
    Talea,*51,Taxi,no,501
    Talea,*110#,Molino,no,501
    Yaviche,*20#,Oficina,no,502
    Yaviche,*#96#,Avisos,no,502
    Yaviche,*51,Taxi,no,502
    Yaviche,*110#,Molino,no,502
    Yaviche,*43#,Llamada en espera,no,feature:waiting
    """
  with_input(files(phones("Talea:501 Yaviche:502"), services: services), () => {
    expect run_command("in out").stdout == """
      Village  Kept  Changed
      Talea       5        0
      Yaviche     2        4

      """
    expect changes()
      == ["Yaviche *#96# *#16#", "Yaviche *110# *210#", "Yaviche *20# *40#", "Yaviche *51 *61"]
  })
}

test "there's no room if all that's left is a handset command" with scenarios {
  given = files(
    "Talea,501,,,former\nYaviche,502,,,former",
    services: "Talea,*11#,Saldo,no,feature:balance\nYaviche,*11#,Buzón,no,feature:voicemail",
    reserved: "0,9,Exterior\n*0,*0,Central\n*10,*10,Central\n*12,*19,Central\n*3,*9,Central",
  )
  with_input(given, () => {
    expect_refusal(
      "",
      "oneplan: the reserved ranges and emergency codes leave no room for replacement numbers",
    )
  })
}
