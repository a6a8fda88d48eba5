// The terms and lemmas of the proof of `Envelope.add`.

part of envelope

pub proof fn line_at_is(pieces: [Piece], at: Int, quantity: Int) {
  require are_in_order(pieces), -1 <= at < pieces.size, quantity <= piece_end(pieces, at)
  require at == -1 or pieces[at].start <= quantity

  claim line_at(pieces, quantity) == if at == -1 { none } else { pieces[at].line() }

  if at < pieces.size - 1 { line_at_is(pieces[..pieces.size - 1], at, quantity) }
}

spec fn ends_before(pieces: [Piece], end: Int) -> Bool {
  are_in_order(pieces) and every piece in pieces { piece.start < end }
}

spec fn has_reached(pieces: [Piece], count: Int, end: Int) -> Bool {
  0 <= count <= pieces.size
    and (count == 0 or pieces[count - 1].start < end)
    and (count == pieces.size or end <= pieces[count].start)
}
