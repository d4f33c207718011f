import ./merging
import ./samples { files, phones }

test "each line of each village has an active row, shared or not" {
  given = files(
    phones("A:21 B:21") + "\"C, D\",021,Luz,9,\nA,22,,,former",
    groups: "B,25,Clinic,21",
    services: "A,911,Help,yes,21\nB,911,Help,yes,25\nA,*1,X,no,feature:x\nB,*1,X,no,feature:x",
  )
  expect record(merging.make_plan(given)) == """
    village,old_number,number,status
    A,21,21,active
    B,21,321,active
    "C, D",021,021,active
    B,25,25,active
    A,911,911,active
    B,911,911,active
    A,*1,*1,active
    B,*1,*1,active

    """
}
