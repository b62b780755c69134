import ./helpers { block_of }

expect shape(block_of("C3")) == :single
expect shape(block_of("C3-D3")) == :strip
expect shape(block_of("C1-C6")) == :strip
expect shape(block_of("A1-C2")) == :oblong
expect shape(block_of("A1-B2")) == :square
expect shape(block_of("A1-C3")) == :square
expect shape(block_of("A1-B1 A2")) == :ragged
expect shape(block_of("A1-C1 A2 C2 A3-C3")) == :ragged  // a square with a hole

expect price(block_of("A1"), 0) == 1
expect price(block_of("A1"), 1) == 16
expect price(block_of("A1-B2"), 0) == 16
expect price(block_of("A1-B2"), 1) == 76
expect price(block_of("A1-B2"), 2) == 156
expect price(block_of("A1-C1"), 2) == 76
expect price(block_of("A1-C1 A2-B2"), 2) == 40
expect price(block_of("A1-J2"), 2) == 165

test "each error adds more than the one before it" {
  errors = each(1..max_errors_in_share)
  expect premium(errors + 1) - premium(errors) > premium(errors) - premium(errors - 1)
}
