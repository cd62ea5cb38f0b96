import ./tests/helpers { classroom, writing }

test "a sweep shows each remnant where it lies" {
  var fs = classroom()
  fs.save("homework", "2 + 2 = 4. I miss home.")
  fs.save("my appeal", writing("private ", block_size + 7))
  fs.resize("homework", 11)
  fs.remove("my appeal")

  found = sweep(fs.device()).map(it => (it.place, copy fs.device().bytes[it.start..it.end]))
  expect found == [
    (:directory_slot, concat([[9], "my appeal"])),
    (:file_record, concat([[7, 4, 0, 0, 0, 0, 0, 0, 7, 0, 0, 0, 3], "ann"])),
    (:block_link, [8]),
    (:block_end, concat(["I miss home."])),
    (:freed_block, writing("private ", block_size)),
    (:freed_block, concat(["private"])),
  ]

  fs.sign_out()
  expect sweep(fs.device()).is_empty()
}

test "a sweep finds a single stray byte at the edge of any place" {
  var fs = classroom()
  fs.save("a", "hello")
  (at, place) = each(
    (2 * block_size + 2, Place.directory_slot),
    (4 * block_size - 1, Place.directory_slot),
    (4 * block_size + 16, Place.file_record),
    (5 * block_size - 1, Place.file_record),
    (5 * block_size + 6 * 4, Place.block_link),
    (6 * block_size - 1, Place.block_link),
    (6 * block_size + 5, Place.block_end),
    (7 * block_size, Place.freed_block),
    (26 * block_size - 1, Place.freed_block),
  )

  var image = copy fs.device().bytes
  image[at] = 1
  expect sweep(Device.from_image(image)) == [Finding { place, start: at, end: at + 1 }]
}

test "a device that can't be read doesn't pass a sweep" {
  expect sweep(Device.new(26)) fails :not_formatted
}
