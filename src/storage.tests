import crc
import sim
import tasks
import ./dimension { versions_of }
import ./inputs { Input }
import ./loader

with Fs, Disk, FileInfo, FileControl = inputs.disk_with_inputs()

fn load_and_save(files: [Input]) {
  _ = update("dw", (edit current) => loader.load(edit current, files))
}

fn has_one_surrogate_for_each_key() -> Bool {
  saved = Fs.files.get("dw/warehouse.bin") else return false
  current = saved_file.decode(saved) else return false
  members = current.dimensions.customers.members
  keys = members.map(member => Text(member.key))
  Set.of(keys).size == keys.size
    and current.sales.all((id, fact) => Text(id).starts_with("{keys[fact.customer - 1]}-"))
    and current.sales.get(warehouse.SaleId("cy-1"))?.customer == 1
    and members.all(member => versions_of(member).size == 1)
}

test "each key has one surrogate throughout racing loads, crashes and disk failures" {
  load_and_save([:partition("east")])
  loads: List<List<Input>> = [
    [:partition("north"), :partition("south")],
    [:partition("south"), :feed(:customer, "customers", none)],
  ]
  always(has_one_surrogate_for_each_key, () => {
    simulate(() => sim.with_crashes(() => {
      // A load may fail, but the rule still has to hold, and running it again has to finish it.
      _ = tasks.map(loads, files => load_and_save(files) catch _ {})
    }))

    Disk.restart(Sim.below(9))
    for files in loads { load_and_save(files) }
  })

  current = read("dw")
  expect current.sales.size == 5
  expect current.dimensions.customers.members.map(member => versions_of(member)[0][0]).sorted()
    == ["Ann Lee", "Unknown", "Unknown"]
}

// Saves edited bytes with a checksum that fits them, as a faulty writer would.
fn save_with_new_checksum(edited: [u8]) {
  contents = edited[..edited.size - 4]
  io.save("dw/warehouse.bin", concat([contents, crc.crc32(0, contents).le_bytes()]))
}

test "a saved warehouse that gives one key two surrogates isn't trusted" {
  load_and_save([:partition("east"), :partition("north")])
  saved = io.read("dw/warehouse.bin")

  // A rename that keeps the keys apart can be read, so it's the shared key that's refused.
  save_with_new_checksum(saved.replace("bo", "di"))
  expect read("dw").sales.size == 3
  save_with_new_checksum(saved.replace("bo-1", "cy-2").replace("bo", "cy"))
  expect read("dw") fails Unreadable.damaged
}
