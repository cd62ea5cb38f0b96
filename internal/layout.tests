test "each part gets whole blocks" {
  expect Layout.plan(1000, 33) == Layout {
    block_count: 1000,
    max_files: 33,
    in_use: 1,
    slots: 2,
    records: 11,
    links: 14,
    data: 18,
  }
}

test "a device needs a block for data" {
  expect Layout.plan(5, 1) is none and Layout.plan(6, 1) is not none
  expect Layout.plan(u32.max_value(), u32.max_value()) is not none
}

test "slots and records have the bytes that the format gives" {
  expect encode_slot("poem").trim_end_chars("\0") == "\u{4}poem"
  record = encode_record(Record { size: 0x0201, first_block: 9, owner: "al" })
  expect record.trim_end_chars("\0") == [1, 2, 0, 0, 0, 0, 0, 0, 9, 0, 0, 0, 2, 'a', 'l']
}

test "a share's record has the bytes that the format gives" {
  record = encode_share("al", Room { blocks: 0x0201, files: 9 })
  expect record.trim_end_chars("\0") == [1, 2, 0, 0, 254, 254, 254, 254, 9, 0, 0, 0, 2, 'a', 'l']
}

test "a share of any size reads back" (blocks: u32, files: u32) {
  size = Room { blocks, files }
  expect decode_record(encode_share("al", size)) is some(record) and record.share() == size
}
