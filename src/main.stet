// oneplan INPUT OUTPUT [--keep PLAN] [--prefix VILLAGE=DIGITS]... [--language es|en]
//
// This is the only module that touches files or the terminal.
import cli
import error
import file_trees
import io
import printf
import system
import ./choosing { Choice }
import ./earlier_plan { EarlierFiles }
import ./merging { Document }
import ./reading { Files, Lists }
import ./refusals { Refusal }
import ./summary
import ./wording { Language }

// Moves several villages' phone networks into one numbering plan.
data Options {
  // a folder with subscribers.csv, groups.csv, services.csv, forwards.csv and reserved.csv
  input: cli.File,
  // a new folder, for the exchange's import, the directories, the list of shortcuts and numbers.csv
  output: cli.File,
  // an earlier output folder, whose published numbers are to stay as they are
  keep: cli.File?,
  // one to three digits that a village has chosen to go before its numbers that move
  prefixes: List<(Text, Text)>,
  // the language of the pages that villagers read
  language: Language = :es,
}

Options is cli.Cli {
  input as "INPUT",
  output as "OUTPUT",
  keep as "--keep PLAN",
  prefixes as "--prefix VILLAGE=DIGITS",
  language as "--language"
}

const refused: u8 = 1
const cannot_read: u8 = 2
const cannot_write: u8 = 3

// A message may quote the input, so it's kept to one harmless line.
fn print_error(message: Str) { io.print_error(printf.replace_control_chars(message)) }

// Returns the exit code.
fn report(refusal: Refusal) -> u8 {
  for problem in refusal.problems {
    print_error(if problem.source is none { "oneplan: {problem}" } else { "{problem}" })
  }

  refused
}

fn load(options: Options) -> Files {
  lists = Lists.load(name => io.read_text("{options.input.path()}/{name}"))
  kept = options.keep else return Files { lists, earlier: none }
  earlier = EarlierFiles.load(
    name => io.read_text("{kept.path()}/{name}"),
    name => io.exists("{kept.path()}/{name}"),
  )
  Files { lists, earlier }
}

// A claim can't see what `add` is given, so that part is left to the tests.
fn add_document(edit tree: file_trees.TreeWriter, document: Document) {
  claim if succeeds {
    file_trees.TreeWriter.add_file(name: document.name) returned _
  }

  tree.add_file(document.name, add => add(document.text))
}

// The folder appears whole or not at all, so the directories always match the import.
fn save(folder: Path, documents: [Document]) {
  claim if succeeds {
    file_trees.save_tree_with returned _
      and every document in documents { add_document(_, document) returned _ }
  }

  options = system.TreeOptions {
    max_total_bytes: Size.largest(),
    mode: 0o666,
    allow_empty_target: true,
  }

  file_trees.save_tree_with(folder, options, (edit tree) => {
    for document in documents { add_document(edit tree, document) }
  })
}

fn run(options: Options, choices: [Choice]) {
  // All that's written is one folder, with the documents of an approved plan.
  claim never uses files except [
    io.exists,
    io.read_text,
    file_trees.save_tree_with,
    file_trees.TreeWriter.add_file,
  ]
  claim before merging.make_plan(_, chosen) { chosen == choices }
  claim save.calls.size <= 1
  claim if succeeds { save returned _ }
  claim before save(_, saved) { last merging.documents returned made and made == saved }
  claim before merging.documents(shown, _) {
    last merging.make_plan returned made and identical(made, shown)
  }

  merged = merging.make_plan(load(options), choices)
  save(options.output.path(), merging.documents(merged, options.language))
  for warning in summary.warnings(merged, choices) { print_error("oneplan: warning: {warning}") }
  Console.print(summary.counts(merged, is_rerun: options.keep is not none).trim_end())
}

fn main() -> u8 {
  // Only --help exits with 0 and no plan.
  claim if result == 0 { run returned _ or cli.report returned 0 }
  claim before run(given, chosen) {
    last choosing.parse(given.prefixes) returned parsed and parsed == chosen
  }

  options = cli.read<Options>("oneplan") catch e { return cli.report(e) }
  choices = choosing.parse(options.prefixes) catch bad {
    return cli.report(cli.invalid("oneplan", "--prefix {system.unquoted_line(bad.message)}"))
  }

  run(options, choices) catch failure {
    match failure {
      io.Error(e) => return io.report(cannot_read, "oneplan: {e}")
      Refusal(refusal) => return report(refusal)
      error.Error(e) =>
        return io.report(cannot_write, "oneplan: can't write the plan: {e.detail()}")
    }
  }

  0
}
