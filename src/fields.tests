const rows = """
  identifier,meaning,min_length,max_length
  01,product,14,14
  10,batch,1,20
  17,expiry,6,6
  21,serial,1,20
  """

test "a field is found by its identifier" {
  table = FieldTable.parse("{rows}\n240,other,1,30")
  expect table.field_at_start("17280131")?.meaning == :expiry
  expect table.field_at_start("240X")?.meaning == :other
  expect table.field_at_start("24") is none
}

test "an identifier can't repeat or begin another" {
  expect FieldTable.parse("{rows}\n{each("10", "101", "1")},other,1,5") fails :ambiguous(_, _)
}

test "the table has to have all four fields" {
  expect FieldTable.parse(rows.replace("serial", "other")) fails :missing(:serial)
}

test "a row has to make sense" {
  row = each(",other,1,5", "99,weight,1,5", "99,other,0,5", "99,other,6,5")
  expect FieldTable.parse("{rows}\n{row}") fails csv.RecordError { line: 6, .. }
}
