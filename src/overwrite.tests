import file_details
import system { FakeDisk }

with Fs, Disk, FileInfo, FileControl = FakeDisk.new()

test "a file that can't be read isn't taken to be safe, unless it's empty" {
  io.save("mine.json", "\{}")
  io.save("empty.svg", "")
  file_details.chmod("mine.json", 0o200)
  file_details.chmod("empty.svg", 0o200)
  expect holds_layout("mine.json") fails io.Error { reason: :denied, .. }
  expect not holds_layout("empty.svg")
}
