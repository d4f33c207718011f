// How the plan is saved. The command's other tests are in command/, by subject.
import server/scenarios {
  CommandResult, check_all_or_nothing, check_concurrent, read_file, run_command, write_file,
}
import ./command/harness { saved_files, with_example, with_input }
import ./samples { files, phones }

fn by_name(documents: [Document]) -> List<(Text, Text)> {
  documents.map(document => (document.name, document.text)).sorted()
}

test "the folder has each of the plan's files, whole, and no others" with scenarios {
  given = files(phones("Talea:2101 Yaviche:2101 Tabaá:2101 Tabaá:2203"), services: """
    Talea,911,Emergencias,yes,2101
    Yaviche,911,Emergencias,yes,2101
    Tabaá,911,Emergencias,yes,2101
    """)
  with_input(given, () => {
    expect run_command("in out") == CommandResult {
      stdout: """
        Village  Kept  Changed
        Talea       2        0
        Yaviche     1        1
        Tabaá       2        1

        """,
    }

    expect saved_files().map(((name, _)) => name) == [
      "directory-tabaa.txt",
      "directory-talea.txt",
      "directory-yaviche.txt",
      "exchange.csv",
      "numbers.csv",
      "shortcuts.txt",
    ]
    expect saved_files() == by_name(merging.documents(merging.make_plan(given), :es))
  })
}

// Each text is repeated, so that some are far longer than a buffer.
test "any documents are saved just as they are" (texts: List<(Text, u16)>) with scenarios {
  var documents = List<Document>()
  for at, (text, size) in texts {
    documents.push(Document { name: "{at}.txt", text: text.repeat(size / (text.size + 1) + 1) })
  }

  scenarios.run(main, autostart: false, () => {
    save("out", documents)
    expect saved_files() == by_name(documents)
  })
}

test "a folder that has files in it is never replaced" with scenarios {
  with_example(() => {
    write_file("out/exchange.csv", "earlier")
    expect run_command("in out") == CommandResult {
      exit_code: 3,
      stderr: "oneplan: can't write the plan: \"out\": it already exists\n",
    }

    expect read_file("out/exchange.csv") == "earlier"
    expect run_command("in in").exit_code == 3
  })
}

test "a plan isn't added to a folder that has other files" with scenarios {
  with_input(files(phones("Talea:2101 Yaviche:2101")), () => {
    write_file("out/notes.txt", "Asamblea\n")
    expect run_command("in out") == CommandResult {
      exit_code: 3,
      stderr: "oneplan: can't write the plan: \"out\": it already exists\n",
    }

    expect saved_files() == [("notes.txt", "Asamblea\n")]
  })
}

test "whatever fails, there's a whole plan or none" with scenarios {
  with_example(() => check_all_or_nothing("in out"))
}

test "whatever fails in a rerun, there's a whole plan or none" with scenarios {
  set_time_limit(120s)
  with_example(() => {
    expect run_command("in before").exit_code == 0
    check_all_or_nothing("in out --keep before")
  })
}

test "two runs at once act as if one ran after the other" with scenarios {
  with_example(() => check_concurrent("in out", "in out"))
}
