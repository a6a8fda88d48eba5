// Cost lines, as the proofs of both kinds of envelope see them. Nothing here runs.

pub spec data Line { offer: Int, unit_price: Int, setup_fee: Int }

pub spec fn Line.cost(self, quantity: Int) -> Int { @setup_fee + @unit_price * quantity }

// A tie goes to the line that's held.
pub spec fn cheaper(held: Line?, rival: Line, quantity: Int) -> Line {
  if held is some(line) and line.cost(quantity) <= rival.cost(quantity) { line } else { rival }
}
