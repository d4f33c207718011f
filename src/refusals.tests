// Helpers for the tests of the modules that refuse a run.

// Returns what the attempt is refused for, which is nothing if it's accepted.
pub fn reasons_against<T>(attempt: fn() -> T fails Refusal) -> List<Text> {
  _ = attempt() catch refusal { return refusal.problems.map(problem => "{problem}") }
  []
}

// Whether the run was refused because no plan could keep the rules, and for nothing else.
pub fn says_no_plan_exists(refusal: Refusal) -> Bool {
  refusal.problems is [problem]
    and ["leave no room", "begins emergency code"].any(words => problem.message.contains(words))
}
