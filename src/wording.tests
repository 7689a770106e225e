import ./testing/screens { reassurances }

const sources = embed "../src/"

// A message can be on a path that no test takes, so this reads them all where they're written.
test "nothing that the program can say calls pavement safe" {
  program = sources.filter(((name, _)) => not name.ends_with(".tests"))
  expect program.any(((name, _)) => name == "main.stet")
  for (_, bytes) in program {
    text = bytes.utf8_lossy()
    code = text.lines().filter(line => not line.trim_start().starts_with("//"))
    expect code.filter(line => not reassurances(line).is_empty()) == []
  }
}
