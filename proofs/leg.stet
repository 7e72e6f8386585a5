// Why a leg is as long as the pattern that it was built from.

part of leg

// Leaving out the pieces of no length doesn't change the total.
proof fn spelled_length(pieces: [Piece], word: [u8], lengths: Lengths, radius: F64) {
  require spells(pieces, word, lengths, radius)
  claim if scaled_total(lengths, radius) >= 0.0 {
    length_of(pieces, pieces.size) == scaled_total(lengths, radius)
  }

  if scaled_total(lengths, radius) >= 0.0 {
    (a, b, c) = (lengths.first * radius, lengths.middle * radius, lengths.last * radius)
    prove a >= 0.0 and b >= 0.0 and c >= 0.0 by { cases radius >= 0.0 }
    listed = pieces.map(piece => (piece.shape, piece.length))
    prove every i, piece in pieces { identical(piece.length, listed[i].1) }
    prove length_of(pieces, pieces.size) == a + b + c by {
      cases a > 0.0
      cases b > 0.0
      cases c > 0.0
      unfold length_of(pieces, pieces.size) 4
    }
  }
}
