import system { FakeLog, FakeStdout }

const readme: Str = embed "../README.md"
const source: Str = embed "first.stet"

// A user imports the package by the name that they added it under.
expect readme.contains("```stet\n{source.replace("import gauge", "import local/gauge")}```")

test "the README's first program prints what the README shows" {
  var stdout = FakeStdout.new()
  code = with Console = edit stdout, Log = FakeLog.new() { main() }
  expect code == 0 and readme.contains("```text\n{stdout.out.utf8_lossy()}```")
}
