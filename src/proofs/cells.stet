// Why the cells that are written read back as the same rows, whatever commas or quotes are in them.
part of exchange

spec fn as_row(cells: [Text]) -> Row { import_rules.row_from(cells.map(cell => copy cell.bytes)) }

spec fn as_rows(table: [List<Text>]) -> [Row] { table.map(cells => as_row(cells)) }

spec fn has_written(writer: csv.Writer, table: [List<Text>]) -> Bool {
  writer.separator_byte() == ','
    and not writer.escapes_formulas()
    and csv.is_written_table(writer.pending_text(), table, ',', false)
    and every cells in table { cells.size == 7 }
}

proof fn row_is_added(writer: csv.Writer, before: [u8], table: [List<Text>], cells: List<Text>) {
  require writer.separator_byte() == ',', not writer.escapes_formulas()
  require csv.is_written_table(before, table, ',', false)
  require csv.appends_row(writer.pending_text(), before, cells, writer)
  claim csv.is_written_table(writer.pending_text(), table + [cells], ',', false)

  csv.written_table_grows(writer.pending_text(), before, table + [cells], table.size, writer)
}

proof fn reads_back(writer: csv.Writer, written: [List<Text>]) {
  require has_written(writer, [header] + written)
  claim is_well_formed(writer.pending_text())
  claim rows_in(writer.pending_text()) == as_rows(written)

  table = [header] + written
  found = csv.table_of(writer.pending_text(), ',')
  csv.written_table_reads_back(writer.pending_text(), table, ',', false)
  prove every at in 0..table.size { import_rules.row_from(found[at]) == as_row(table[at]) }
}
