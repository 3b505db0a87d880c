test "a long vowel may be marked, doubled or left plain" {
  expect can_mean([:marked], [:long])
  expect can_mean([:plain, :plain], [:long])
  expect can_mean([:plain], [:long])
}

test "a short vowel is one plain letter" {
  expect can_mean([:plain], [:short])
  expect not can_mean([:marked], [:short])
  expect not can_mean([:plain, :plain], [:short])
}

test "two vowels at a join need a letter each" {
  expect can_mean([:plain, :plain], [:short, :short])
  expect can_mean([:plain, :plain, :plain], [:short, :long])
  expect not can_mean([:plain], [:short, :short])
  expect not can_mean([:marked], [:short, :short])
  expect not can_mean([:marked, :plain], [:short, :long])
}

test "a spelling can mean what it spells" (lengths: List<Length>, style: Style) {
  expect can_mean(spell(lengths, style), lengths)
}

test "a word list's doubled letters are read by its style" {
  expect lengths_shown([:plain, :plain], :macron) == [:short, :short]
  expect lengths_shown([:plain, :plain], :double) == [:long]
  expect lengths_shown([:plain, :plain, :plain], :double) is none
}
