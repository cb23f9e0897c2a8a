test "an envelope gives back its contents" (contents: List<u8>) {
  expect open(seal(contents)) == contents[..]
}

test "one that's cut short, extended or changed in a byte gives nothing" (
  contents: List<u8>,
  byte: u8,
) {
  var sealed = seal(contents)
  expect open(sealed + [byte]) is none
  for at in 0..sealed.size {
    expect open(sealed[..at]) is none

    original = replace(edit sealed[at], byte)
    expect (open(sealed) is none) == (byte != original)
    sealed[at] = original
  }
}
