import bytes

test "a command that an older release logged is read as itself" (command: Command) {
  expect bytes.try_decode<Entry>(bytes.encode(command)) == Entry { work: :single(command) }
}

test "an entry is read back as it was logged" (logged: Entry) {
  expect bytes.try_decode<Entry>(bytes.encode(logged)) == logged
}
