// Why a whole call goes the same way, given that each line's rows are right.
part of exchange

proof fn every_call_is_kept(rows: [Row], plan: Plan) {
  require import_rules.has_every_line(rows, plan)
  claim import_rules.keeps_every_call(rows, plan)

  prove every at, was in plan.today.lines {
    every caller in plan.today.villages {
      every choices: [Int] {
        if import_rules.is_open_to(plan, plan.lines[at], caller.name.bytes) {
          call_in_import(rows, caller.name.bytes, plan.lines[at].number.bytes, choices)
            == call_today(plan.today.lines, was.village, :local(was.number), choices)
        }
      }
    }
  } by {
    call_is_the_same(rows, plan, at, caller.name.bytes, choices)
  }
}

proof fn call_is_the_same(rows: [Row], plan: Plan, at: Int, caller: [u8], choices: [Int]) {
  require 0 <= at < plan.lines.size, import_rules.is_open_to(plan, plan.lines[at], caller)
  require import_rules.has_every_line(rows, plan)
  require any village in plan.today.villages { village.name.bytes == caller }
  decreases choices.size

  spec was = plan.today.lines[at]
  spec now = plan.lines[at]
  claim call_in_import(rows, caller, now.number.bytes, choices)
    == call_today(plan.today.lines, was.village, :local(was.number), choices)

  found = rows_for(rows, caller, now.number.bytes)
  only_numbers_lack_a_colon(:local(now.number))
  line_answers_today(plan, at)
  prove rules.is_carried_over(plan.today.lines, plan.lines, at)
  prove import_rules.are_routes_of(found, plan, now)
  if choices.first() is some(choice) and 0 <= choice < was.routes.size {
    to = was.routes[choice].to
    only_numbers_lack_a_colon(now.routes[choice].to)
    prove rules.leads_to_same(plan.today.lines, plan.lines, was.village, to, now.routes[choice].to)
    if to is :local(number)
        and plan.today.lines.find_where(line => rules.answers_today(line, was.village, number))
          is some(next) {
      prove rules.is_carried_over(plan.today.lines, plan.lines, next)
      call_is_the_same(rows, plan, next, found[choice].village, choices[1..])
    }
  }
}

proof fn only_numbers_lack_a_colon(target: Target) {
  claim import_rules.spelling(target).has(':') == (target is not :local(_))
}

proof fn line_answers_today(plan: Plan, at: Int) {
  require 0 <= at < plan.lines.size

  spec was = plan.today.lines[at]
  claim plan.today.lines.first_where(line => rules.answers_today(line, was.village, was.number))
    == was
}
