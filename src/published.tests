import ./exchange
import ./merging
import ./reading
import ./samples { files, phones, with_earlier }
import ./summary

test "each line of each village has an active row, shared or not" {
  given = files(
    phones("A:21 B:21") + "\"C, D\",021,Luz,9,\nA,22,,,former",
    groups: "B,25,Clinic,21",
    services: "A,911,Help,yes,21\nB,911,Help,yes,25\nA,*1,X,no,feature:x\nB,*1,X,no,feature:x",
  )
  expect record(merging.make_plan(given)) == """
    village,old_number,number,status
    A,21,21,active
    B,21,321,active
    "C, D",021,021,active
    B,25,25,active
    A,911,911,active
    B,911,911,active
    A,*1,*1,active
    B,*1,*1,active
    A,22,22,retired

    """
}

test "a row whose line has left is retired with one warning, and every retired row is carried" {
  earlier = "Gone,30,530,retired\nA,22,422,active\nA,21,321,retired\na,21,421,active"
  given = files(phones("A:21") + "A,22,,,former", services: "A,911,Help,yes,21", earlier: earlier)
  merged = merging.make_plan(given)
  expect summary.warnings(merged, []) == ["422 is retired, since A no longer lists 22"]
  expect record(merged) == """
    village,old_number,number,status
    A,21,421,active
    A,911,911,active
    Gone,30,530,retired
    A,22,422,retired
    A,21,321,retired

    """

  again = merging.make_plan(with_earlier(given, record(merged)))
  expect summary.warnings(again, []) == [] and record(again) == record(merged)
}

test "former numbers come last and in order, unless their village has them as old numbers" {
  formers = "B:9 A:21 b:9 B:21 A:30 B:30 a:421 A:530 C:9".words()
    .map(former => { "{former.replace(":", ",")},,,former\n" })

  earlier = "a,30,530,retired\nA,21,421,active\nGone,9,9,retired"
  given = files(phones("A:21") + formers.join(""), earlier: earlier)
  merged = merging.make_plan(given)
  expect record(merged) == """
    village,old_number,number,status
    A,21,421,active
    a,30,530,retired
    Gone,9,9,retired
    B,9,9,retired
    B,21,21,retired
    B,30,30,retired
    A,421,421,retired
    A,530,530,retired
    C,9,9,retired

    """

  again = merging.make_plan(with_earlier(given, record(merged)))
  expect record(again) == record(merged)
  expect newly_retired(merged) == [] and newly_retired(again) == []
}

type Keys = List<u8> where it.size <= 12

test "the file reads back as it was written, whatever is in a village's name" (picks: List<Keys>) {
  pieces = [",", ";", "|", "\"\"", " ", "'", "=", "á", "1", ";;;;", "||||"]
  var subscribers = ""
  for at, keys in picks {
    name = keys.map(key => pieces[Int(key) % pieces.size]).join("")
    subscribers.add("\"{name}V\",0{at % 3}{at},Luz,{at},\n")
  }

  merged = merging.make_plan(files(subscribers))
  imported = exchange.import_table(merged)
  expect reading.read(with_earlier(files(subscribers), record(merged), imported)).earlier.entries
    == entries_of(merged)
}
