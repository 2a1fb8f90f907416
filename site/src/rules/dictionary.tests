test "every word is in lower case, has four to nine letters, and is listed once" {
  for word in all {
    expect 4 <= word.size <= 9
    expect word.bytes.all(byte => byte is 'a'..='z')
  }

  expect Set.of(all).size == all.size
}

test "every listed word is found" {
  for word in all { expect has(word) }
}

expect has("quilt") and has("quilts") and has("quilting") and has("patchwork")
expect not has("") and not has("jam") and not has("quil") and not has("zzzz") and not has("QUILT")
