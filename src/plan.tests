import ./reading { Files }
import ./samples

fn approve_for(given: Files, proposal: Str) -> Plan {
  input = reading.read(given)
  proposed = proposal.words().map(word => Number.of(word) else panic("a number"))
  approve(input.networks, input.reserved, input.earlier, proposed)
}

// The lines are A:21, B:21, B:22, B's group 30, A:911, B:911, A:*1 and B:*1.
fn approved(proposal: Str, earlier: Str? = none) -> Plan {
  given = samples.files(
    samples.phones("A:21 B:21 B:22") + "A,456,,,former",
    groups: "B,30,Clinic,21 22",
    services: "A,911,Help,yes,21\nB,911,Help,yes,30\nA,*1,X,no,feature:x\nB,*1,X,no,feature:x",
    forwards: "A,21,busy,outside:21\nB,22,busy,21",
    reserved: "800,999,",
    earlier: earlier,
  )
  approve_for(given, proposal)
}

test "each reference follows the line that it meant in its own village" {
  lines = approved("21 721 22 730 911 911 *1 *1").lines
  expect lines.map(line => line.routes.map(route => route.to)) == [
    [:sim("0"), :outside("21")],
    [:sim("1")],
    [:sim("2"), :local("721")],
    [:local("721"), :local("22")],
    [:local("21")],
    [:local("730")],
    [:feature("x")],
    [:feature("x")],
  ]
}

test "a proposal that breaks a rule is refused" {
  expect approved("21 21 22 30 911 911 *1 *1") fails :shared_number
  expect approved("21 215 22 30 911 911 *1 *1") fails :number_begins_another
  expect approved("21 721 22 30 911 511 *1 *1") fails :emergency_changed
  expect approved("21 821 22 30 911 911 *1 *1") fails :reserved
  expect approved("21 22 722 30 911 911 *1 *1") fails :reused
  expect approved("21 456 22 30 911 911 *1 *1") fails :reused
  expect approved("21 45 22 30 911 911 *1 *1") fails :reused
}

test "a held number has to stay, and can't go back to the old one" {
  earlier = "B,21,721,active\nB,22,722,active"
  expect approved("21 721 722 30 911 911 *1 *1", earlier) succeeds
  expect approved("21 521 722 30 911 911 *1 *1", earlier) fails :held_number_changed
  expect approved("21 721 22 30 911 911 *1 *1", earlier) fails :held_number_changed
  expect approved("21 722 721 30 911 911 *1 *1", earlier) fails :held_number_changed
}

test "a held number may have been somebody else's, and a new code may share it" {
  expect approved("21 456 22 30 911 911 *1 *1", "B,21,456,active") succeeds
  expect approved("21 721 22 30 911 911 *2 *2", "A,*1,*2,active\nB,*2,*2,retired") succeeds
}

test "neither number of a row that's retired, or whose line has left, is given out" {
  earlier = each("B,55,755,retired", "B,55,755,active", "Gone,55,755,retired")
  expect approved("21 {each("55", "5", "755", "75")} 22 30 911 911 *1 *1", earlier) fails :reused
  expect approved("21 756 22 30 911 911 *1 *1", earlier) succeeds
}

test "a replacement stays clear of 911 and 112, though no village lists them" {
  given = samples.files(samples.phones("A:21 B:21"))
  near: Number = each("911", "91", "9", "9115", "112", "11", "1", "1125")
  expect approve_for(given, "21 {near}") fails :handset_code
  expect approve_for(given, "21 912") succeeds
}

test "a number that's kept stays clear of 911 and 112, unless it's an emergency code" {
  near: Number = each("91", "9", "9115", "11", "1", "1120")
  with_phone = samples.files(samples.phones("A:21 A:{near}"))
  expect approve_for(with_phone, "21 {near}") fails :handset_code

  with_code = samples.files(samples.phones("A:21"), services: "A,{near},Help,yes,21")
  expect approve_for(with_code, "21 {near}") succeeds
}

test "a handset command may be kept, but not given out" {
  given = samples.files("A,21,,,former", services: "A,*43#,X,no,feature:x")
  command: Number = each("*21#", "##002#", "*#06#", "**61*5#")
  expect approve_for(given, command) fails :handset_command
  expect approve_for(given, "*43#") succeeds
}
