fn riff_alone(pitches: [Int], note_frames: Int) -> Patch<Unit> {
  bass_in([], riff(pitches, note_frames))
}

test "a sounding note finishes as it began, and the next ones follow the new riff" {
  first = riff_alone([45], 6000)
  heard = perform([(first, 100), (riff_alone([48, 50, 52, 55], 12_000), 230)])
  expect heard[..18_000] == perform([(first, 141)])[..18_000]
  expect heard[18_000..30_000] == plain_note(55, 12_000)
  expect heard[30_000..42_000] == plain_note(48, 12_000)
}

test "a riff that's changed just as a note is due plays that note the new way" {
  heard = perform([(riff_alone([45], 6400), 100), (riff_alone([48, 50, 52], 3200), 50)])
  expect heard[100 * block_size..] == plain_note(52, 3200) + plain_note(48, 3200)
}
