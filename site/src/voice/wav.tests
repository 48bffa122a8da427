import codec

test "a file is the same as one from Python's wave module" {
  header =
    "524946462c00000057415645666d74201000000001000100803e0000007d0000020010006461746108000000"
  expect codec.hex(encode([0.0, 0.5, -0.5, 1.0])) == header + "0000004000c0ff7f"
}

// A sample that's too loud is held at the limit, and doesn't wrap around.
expect codec.hex(encode([2.0, -2.0])[44..]) == "ff7f0080"
