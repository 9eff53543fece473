// The lemmas and words that proved.stet's proof steps use. No rule there is stated in them.
part of proved

// Every point lies inside the sequence.
proof fn point_is_inside(row: Sequence<Int>, offset: Int, handle: Handle<Int>, point: Int) {
  require row.has_point_at(offset, handle, point)
  claim 0 <= offset < row.total_length()

  flipseq.offsets_add_up(row)
}

// No two points share an offset.
proof fn offset_has_one_point(
  row: Sequence<Int>,
  offset: Int,
  a: Handle<Int>,
  a_point: Int,
  b: Handle<Int>,
  b_point: Int,
) {
  require row.has_point_at(offset, a, a_point), row.has_point_at(offset, b, b_point)
  claim a == b and a_point == b_point

  flipseq.each_item_has_its_own_position(row)
  flipseq.offsets_add_up(row)
  (first, second) = (row.place_of(a)?.position else 0, row.place_of(b)?.position else 0)
  flipseq.offsets_never_fall(row, second + 1, first)
}

// The offset is one that's covered, and this point lies there.
spec fn covers_base(cover: Cover, offset: Int, point: Int) -> Bool {
  cover.low <= offset < cover.high
    and point == cover.point_beyond(offset) - Int(cover.facing == :backward)
}

// The answer has a piece of this item for each offset that's inside it, and no other.
spec fn are_its_pieces(
  pieces: [Piece<Int>],
  handle: Handle<Int>,
  cover: Cover,
  start: Int,
  end: Int,
) -> Bool {
  (if start < end and cover.is_across(start) {
    pieces.first() is some(piece)
      and piece.source == handle
      and piece.point == cover.point_beyond(start)
  })
    and (if start < end and cover.is_across(end) {
      pieces.last() is some(piece)
        and piece.source == handle
        and piece.point == cover.point_beyond(end)
    })
    and every piece in pieces {
      if piece.source == handle {
        (cover.is_across(start) and piece.point == cover.point_beyond(start))
          or (cover.is_across(end) and piece.point == cover.point_beyond(end))
      }
    }
}
