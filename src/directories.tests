import ./merging
import ./samples

test "a directory has emergencies first, and names in order whatever their accents" {
  merged = merging.make_plan(
    samples.files(
      "A,21,Luz,1,\nB,21,Zenón,2,\nB,22,berta,3,\nB,23,Ángel,4,\nB,24,Gone,,former",
      groups: "B,25,Clínica,22 21",
      services: "B,911,Auxilio,yes,25",
    )
  )
  expect page(merged, "B", merged.by_village()[1], :es) == """
    Directorio telefónico: B
    ========================

    Los números se marcan igual desde cualquier pueblo, salvo los de emergencia.
    Si un número cambió, por lo general se marca 3 y luego el número de antes.

    Emergencias
    -----------
    Auxilio  911

    Grupos
    ------
    Clínica  25

    Teléfonos
    ---------
    Ángel   23
    berta   22
    Zenón  321  (antes 21)

    """
}

test "there's no hint where nothing changed, or where no prefix is the usual one" {
  merged = merging.make_plan(samples.files(samples.phones("A:21 B:21 B:215")))
  expect usual_prefix(merged, merged.by_village()[each(0, 1)]) is none
}
