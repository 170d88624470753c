test "a sounding note finishes as it began, and the next ones follow the new riff" {
  var edited = playing(only(riff([45], 6000))), untouched = playing(only(riff([45], 6000)))
  var heard = edited.listen(100)
  edited.evaluate(only(riff([48, 50, 52, 55], 12_000)))
  heard.append(edited.listen(230))
  expect heard[..18_000] == untouched.listen(141)[..18_000]
  expect heard[18_000..30_000] == plain_note(55, 12_000)
  expect heard[30_000..42_000] == plain_note(48, 12_000)
}

test "a riff that's changed just as a note is due plays that note the new way" {
  var synth = playing(only(riff([45], 6400)))
  _ = synth.listen(100)
  synth.evaluate(only(riff([48, 50, 52], 3200)))
  expect synth.listen(50) == plain_note(52, 3200) + plain_note(48, 3200)
}
