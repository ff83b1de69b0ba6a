import system { FakeStdout }

test "the demo draws whole batches, in reading order" {
  var stdout = FakeStdout.new()
  with Console = edit stdout { main() }
  picture = stdout.out.utf8_lossy()
  expect picture.starts_with("<svg ") and picture.ends_with("</svg>\n")

  labels = picture.lines().filter(line => line.contains(" is read at "))
  expect labels.size > batch_size and labels.size % batch_size == 0
  for rank, label in labels { expect label.ends_with(" is read at {rank}</text>") }
}
