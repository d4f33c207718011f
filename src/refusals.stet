// The one way to refuse a run. Each rule words its own problems, and main prints them.

// A line of a file that was read.
pub data Source { file: Text, line: Size }

Source is Shown {
  fn text(self) -> Text { "{@file}:{@line}" }
}

// It has a source if one row is to blame.
pub data Problem { source: Source? = none, message: Text }

Problem is Shown {
  fn text(self) -> Text {
    if @source is some(source) { "{source}: {@message}" } else { @message }
  }
}

pub data Refusal { problems: List<Problem> }

pub fn Refusal.new(take message: Text) -> Refusal { Refusal { problems: [Problem { message }] } }

pub fn refuse_any(take problems: List<Problem>) {
  if not problems.is_empty() { fail Refusal { problems } }
}
