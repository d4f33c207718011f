// These tests run the real main on a simulated machine.
import server/scenarios { CommandResult, run_command, write_file }

const example = embed "../example/"

fn with_tool(scene: fn()) {
  scenarios.run(main, autostart: false, () => {
    for (name, contents) in example { write_file("in/{name}", contents) }
    scene()
  })
}

test "the input is read from a folder" with scenarios {
  with_tool(() => {
    expect run_command("in") == CommandResult { stdout: "27 numbers\n" }
  })
}

test "bad input exits with 1, and input that can't be read with 2" with scenarios {
  with_tool(() => {
    write_file("in/subscribers.csv", "village,number,name,sim\nTalea,,Rosa,3\n")
    expect run_command("in")
      == CommandResult { exit_code: 1, stderr: "subscribers.csv:2: the number column is empty\n" }
    expect run_command("x") == CommandResult {
      exit_code: 2,
      stderr: "oneplan: \"x/subscribers.csv\": no such file or folder\n",
    }
  })
}
