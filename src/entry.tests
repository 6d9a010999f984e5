import bytes
import codec

test "a command that an older release logged is read as itself" (command: Command) {
  expect bytes.try_decode<Entry>(bytes.encode(command)) == Entry { work: :single(command) }
}

test "an entry is read back as it was logged" (logged: Entry) {
  expect bytes.try_decode<Entry>(bytes.encode(logged)) == logged
}

// The release before ranges wrote these bytes.
test "an entry that was logged before there were ranges is read as itself" {
  (hex, work) = each(
    ("820000f88902c1ca39c254b202c03bfe", Work.single(:set_speed(2, :gbit_10))),
    ("820000f88902c1ca39c113421830", Work.single(:shrink_to(48))),
    ("820000f88902c1f8c561c12073c254b202c03bfe", Work.batch([:change(:set_speed(2, :gbit_10))])),
  )
  logged = codec.from_hex(hex) else panic("that isn't hex")
  expect bytes.try_decode<Entry>(logged) == Entry { work }
}
