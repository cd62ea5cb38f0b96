import ../device { Device }

// The table is blocks 1 and 2. Entries 0 to 255 are in the first, and "gone" is abandoned there.
fn with_remnant() -> (Table, Store) {
  var store = Store.new(Device.new(4), 3, [0, 0, 0, 0]), names = Table.new(1, 3, 4)
  names.set(0, "kept")
  names.set(1, "gone")
  names.flush(edit store)
  names.abandon(1)
  (names, store)
}

test "an abandoned entry stays on the device until its block is scrubbed" {
  var (names, store) = with_remnant()
  expect store.device.read(1).starts_with("keptgone") and store.device.writes == 1
  expect names.remnant_count() == 1
  expect names.scrub(edit store, 9, []) == 1
  expect store.device.read(1).starts_with("kept\0\0\0\0") and store.scrub_writes == 1
  expect names.remnant_count() == 0 and names.stale.size == 0
}

test "changing an entry wipes the remnants in its block, and only those" {
  var (names, store) = with_remnant()
  names.set(256, "away")
  names.flush(edit store)
  expect store.device.bytes.contains("gone") and names.remnant_count() == 1
  names.set(255, "near")
  names.flush(edit store)
  expect not store.device.bytes.contains("gone") and names.remnant_count() == 0
  expect store.scrub_writes == 0
}

test "an entry that doesn't change costs no write, and an empty one leaves no remnant" {
  var (names, store) = with_remnant()
  names.set(0, "kept")
  names.abandon(300)
  names.flush(edit store)
  expect store.device.writes == 1 and names.remnant_count() == 1
}
