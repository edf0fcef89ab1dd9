import ./stacking { Tray }

data Batch { height: Inches, trays: Int } where 0 <= trays <= 40

test "the count is that of the carts that are really loaded" (
  batches: List<Batch>,
  terms: CartTerms,
) {
  var tally = Tally(), trays = List<Tray>()
  for line, batch in batches {
    // Every height is folded into the cart, so that none is wasted as too tall.
    height = 1 + batch.height % terms.height
    tally.add(height, batch.trays)
    trays.grow_by(batch.trays, Tray { line, height })
  }

  expect tally.carts(terms) == stacking.stack(trays, terms).size
}
