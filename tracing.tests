import ./flipseq { Entry, Facing, Sequence }

test "every base of an item that's cut in three is traced to its mirrored offset" {
  var row = Sequence<Int>.of_entries([Entry { value: 0, length: 9, facing: each(Facing.all) }])
  base = Base { handle: row.handles()[0], point: each(0..9) }
  offset = row.offset_of_point(base.handle, base.point)
  found = base.traced(row.invert(2, 6))
  expect row.offset_of_point(found.handle, found.point)
    == if 2 <= offset < 6 { 7 - offset } else { offset }
}
