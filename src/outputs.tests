import system { FakeDisk }

with Fs, Disk, FileInfo, FileControl = FakeDisk.new()

// The fake disk lets anyone change a file's permissions, so the refusal has to be scripted.
test "saving goes on with a warning if the explanation is someone else's, and can't be changed" {
  io.save("why.csv", "counts")
  file_details.chmod("why.csv", 0o644)
  FileControl.chmod_in.answer_next(:failed(:denied))
  save_explanation("why.csv", "counts")
  expect not is_private("why.csv")
  expect Log.line.calls.map(call => "{call.args.s}")
    == ["figures: warning: can't make why.csv private, so others may be able to read it"]
}
