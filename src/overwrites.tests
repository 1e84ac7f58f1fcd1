// src/rules/overwrites.tests tries these rules on whole runs.
import file_details
import system { FakeDisk }

// test/messages.py has the cases in which the system can say where messages go.
test "on a failing disk, a message is kept out of any ordinary file"
    with Fs, Disk, FileInfo, FileControl = FakeDisk.new() {
  Fs.files["log"] = []
  is_file = each(false, true)
  target: Path = if is_file { "/here/log" } else { "/dev/null" }
  file_details.make_symlink(target, standard_error)
  expect not may_be_standard_error("drums")

  FileInfo.stat.answer_next(:failed(:other))
  expect may_be_standard_error("drums") == is_file

  // This time it can't even say whether standard error is a file.
  for _ in 0..2 { FileInfo.stat.answer_next(:failed(:other)) }
  expect may_be_standard_error("drums")
}
