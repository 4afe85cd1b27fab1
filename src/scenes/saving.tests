// The warehouse's folder and file, through failures, damage and other loads.
import server/scenarios {
  check_all_or_nothing, check_concurrent, read_file_bytes, run_command, write_file,
}
import ./tool { customers_header, failure, latefacts, show_all, with_tool }

test "whatever fails, a load is saved whole or not at all" with scenarios {
  with_tool(() => {
    if each(false, true) { expect latefacts("load south").exit_code == 0 }
    check_all_or_nothing("--warehouse dw load north --customers customers", reads: show_all)
  })
}

test "a load and another run at once act as if one ran after the other" with scenarios {
  first = each("load north", "load --customers customers")
  second = each("load south", "show customers")
  with_tool(() => {
    if each(false, true) { expect latefacts("load south").exit_code == 0 }
    check_concurrent("--warehouse dw {first}", "--warehouse dw {second}", reads: show_all)
  })
}

test "two dated loads at once act as if one ran after the other" with scenarios {
  date = each("2027-01-10", "2027-01-11")
  with_tool(() => {
    write_file("moved", customers_header + "c1,Ann Lee,York,UK\n")
    check_concurrent(
      "--warehouse dw load --as-of 2027-01-10 --customers customers",
      "--warehouse dw load --as-of {date} --customers moved",
      reads: show_all,
    )
  })
}

test "a damaged warehouse is reported, and never replaced" with scenarios {
  with_tool(() => {
    expect latefacts("show sales") == failure(2, "dw: nothing has been loaded here")
    expect latefacts("load north").exit_code == 0
    saved = read_file_bytes("dw/warehouse.bin") else panic("the load saved it")

    // Nothing but the checksum can tell that a sale's id has changed.
    damaged =
      each(saved[..0], saved[..saved.size / 2], saved[..saved.size - 1], saved.replace("n1", "n3"))
    write_file("dw/warehouse.bin", damaged)

    expect latefacts("load south") == failure(2, "dw: the warehouse is damaged")
    expect latefacts("show sales") == failure(2, "dw: the warehouse is damaged")
    expect latefacts("totals --by city") == failure(2, "dw: the warehouse is damaged")
    expect read_file_bytes("dw/warehouse.bin") == damaged
  })
}

test "a folder is the same warehouse however its path ends, even if it's new" with scenarios {
  folder = each("dw", "years/2027")
  ending = each("/.", "/", "/./", "//.", "/./.")
  with_tool(() => {
    if each(false, true) {
      expect run_command("--warehouse {folder} load north").exit_code == 0
    }

    loaded = run_command("--warehouse {folder}{ending} load north south")
    expect loaded.stderr == "" and loaded.exit_code == 0

    expect run_command("--warehouse plain load north").exit_code == 0
    expect run_command("--warehouse plain load south").exit_code == 0
    expect read_file_bytes("{folder}/warehouse.bin") == read_file_bytes("plain/warehouse.bin")
  })
}
