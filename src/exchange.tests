import ./merging
import ./samples

test "the import has each route, an emergency code for each village, and a shared code once" {
  merged = merging.make_plan(
    samples.files(
      "A,21,\"Luz, Ana\",1,\nB,21,Juan,2,\nB,22,Rosa,3,",
      groups: "B,25,Clinic,22 21",
      services: "A,911,Help,yes,21\nB,911,Help,yes,25\nA,*1,X,no,feature:x\nB,*1,X,no,feature:x",
      forwards: "B,22,busy,21\nB,25,no_answer,outside:+52",
    )
  )
  expect import_table(merged) == """
    number,village,kind,name,old_number,when,to
    *1,A,service,X,*1,dialed,feature:x
    21,A,phone,"Luz, Ana",21,dialed,sim:1
    22,B,phone,Rosa,22,dialed,sim:3
    22,B,phone,Rosa,22,busy,321
    25,B,group,Clinic,25,dialed,22
    25,B,group,Clinic,25,dialed,321
    25,B,group,Clinic,25,no_answer,outside:+52
    321,B,phone,Juan,21,dialed,sim:2
    911,A,emergency,Help,911,dialed,21
    911,B,emergency,Help,911,dialed,25

    """
}
