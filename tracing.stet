// Follows a base through an inversion by its answer alone, as a user would. proved.stet proves that
// this finds the base, and test/invert.stet runs it. The package's users can't import it.
import ./flipseq { Handle, Piece }

pub data Base { handle: Handle<Int>, point: Int }

// A base goes to the piece of its item that starts nearest below it, if there is one.
pub fn Base.traced(self, pieces: [Piece<Int>]) -> Base {
  claim result == self or any piece in pieces {
    piece.source == @handle
      and result.handle == piece.handle
      and result.point == @point - piece.point
      and result.point >= 0
  }

  claim every piece in pieces {
    if piece.source == @handle and piece.point <= @point { result.point <= @point - piece.point }
  }

  piece = pieces
      .filter(each => each.source == @handle and each.point <= @point)
      .max_by(each => each.point)
    else return self
  Base { handle: piece.handle, point: @point - piece.point }
}
