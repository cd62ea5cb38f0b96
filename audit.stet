// Checks a file system by looking at its raw device, without asking what it has tracked.

pub module

import ./device { Device, block_size }
import ./internal/catalog { Catalog }
import ./internal/layout
import ./internal/store { nonzero_size }
import ./leftovers { MountError }

pub type Place = freed_block | block_end | directory_slot | file_record | block_link

// Bytes that belong to no file. They're `device.bytes[start..end]`, which is inside one block.
pub data Finding { place: Place, start: Size, end: Size }

// Returns every place on a device that has nonzero bytes which no file accounts for, in order.
pub fn sweep(device: Device) -> List<Finding> fails MountError {
  Catalog { layout: plan, files, used } = Catalog.read(device)
  var findings = List<Finding>()

  look_through(device, plan.slots, plan.records, layout.slot_size, edit findings, number => {
    (
      :directory_slot,
      if files.get(number) is some(some(file)) { layout.slot_used(file.name) } else { 0 },
    )
  })

  look_through(device, plan.records, plan.links, layout.record_size, edit findings, number => {
    (
      :file_record,
      if files.get(number) is some(some(file)) { layout.record_used(file.owner) } else { 0 },
    )
  })

  var has_next = List.filled(plan.block_count, false)
  for entry in files {
    file = entry else continue
    for index in 1..file.blocks.size { has_next[file.blocks[index - 1]] = true }
  }

  look_through(device, plan.links, plan.data, layout.link_size, edit findings, block => {
    (:block_link, if has_next.get(block) == true { layout.link_size } else { 0 })
  })

  look_through(device, plan.data, plan.block_count, block_size, edit findings, index => {
    size = used[plan.data + index]
    (if size == 0 { :freed_block } else { :block_end }, size)
  })

  findings
}

// Looks at each entry of a part of the device. `describe` is given the entry's number, and says
// what kind of place it is and how many of its first bytes are in use.
fn look_through(
  device: Device,
  first_block: Size,
  end_block: Size,
  entry_size: Size,
  edit findings: List<Finding>,
  describe: fn(Size) -> (Place, Int),
) {
  for number in 0..(end_block - first_block) * block_size / entry_size {
    (place, used) = describe(number)
    at = first_block * block_size + number * entry_size + used
    rest = device.bytes[at..at + entry_size - used]
    stray = rest[..nonzero_size(rest)]
    first = stray.find_where(byte => byte != 0) else continue
    findings.push(Finding { place, start: at + first, end: at + stray.size })
  }
}
