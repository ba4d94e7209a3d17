// When two places on the line overlap. The page and the server have to agree, so both ask here.

// Whether they're closer than a print's length. Nothing is added to `other`, so it may be any
// number that a request brings.
pub fn overlap(one: Int, other: Int, print_length: Int) -> Bool {
  claim result == ((one - other).abs() < print_length)

  one - print_length < other < one + print_length
}

expect overlap(280, 256, 25) and overlap(280, 304, 25)
expect not overlap(280, 255, 25) and not overlap(280, 305, 25)
