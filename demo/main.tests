import system { FakeEnv, FakeLog, FakeStdout }

test "only the wall of drones is refused" {
  var stdout = FakeStdout.new()
  with Console = edit stdout { _ = perform(set_list(), frames_each: 128) }
  printed = stdout.out.utf8_lossy()
  expect printed.contains("a wall of drones\n        refused: the edit needs 9 slots")
  expect printed.count("refused") == 1
}

test "a WAV file's header has its sizes" {
  file = wav_file([0.0, 1.0, -1.0])
  expect file.le32(4) == u32(file.size - 8) and file.le32(40) == 6
  expect file[44..] == [0, 0, 0xff, 0x7f, 0x01, 0x80]
}

test "with no file name, or with two, the demo prints its usage and exits with 2" {
  arguments: List<Text> = if each(false, true) { ["a.wav", "b.wav"] } else { [] }
  var env = FakeEnv { arguments, trusts_arguments: true }, log = FakeLog.new()
  with Env = edit env, Log = edit log { expect main() == 2 }
  expect log.lines == ["usage: demo FILE.wav"]
}
