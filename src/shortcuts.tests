import ./merging
import ./samples

test "each old number is listed with what dialing it will do" {
  merged = merging.make_plan(
    samples.files(
      samples.phones("A:21 A:31 A:32 B:21 B:215 B:66 B:775 B:80 B:90"),
      services: "A,66,Police,yes,21\nB,77,Nurse,yes,21\nB,3,Taxi,no,21",
      reserved: "8,8,Later\n900,909,",
    )
  )
  expect page(merged, :en) == """
    Dialing shortcuts that will stop working
    ========================================

    A
    -
    Everything is dialed as before.

    B
    -
    Before  Now   Name      If you dial the old one
    3       43    Taxi      Doesn't connect
    21      521   Person 3  Calls Person 0 (A)
    215     4215  Person 4  Calls Person 0 (A)
    66      466   Person 5  Doesn't connect
    775     4775  Person 6  Calls Nurse (B)
    80      480   Person 7  Reserved number: Later
    90      490   Person 8  Doesn't connect

    """
}
