import system { FakeLog, FakeStdout }

const readme_file: [u8] = embed "../README.md"
const source_file: [u8] = embed "first_guide.stet"

test "the README shows this example, and what it prints" {
  (readme, source) = (readme_file.utf8_lossy(), source_file.utf8_lossy())
  after_import = source.cut_text("import routepages").1 else panic("the example has no import")
  expect readme.contains("```stet\nimport local/routepages{after_import}```")

  var stdout = FakeStdout.new()
  code = with Console = edit stdout, Log = FakeLog.new() { main() }
  expect code == 0
  expect readme.contains("```text\n{stdout.out.utf8_lossy()}```")
}
