// A person replaces a warehouse while a load of it runs, before each of its file operations.
import file_changes
import file_details
import io
import sim
import server/scenarios { read_file_bytes, run_command }
import ../main
import ./tool { failure, latefacts, north, rows, sales_header, south }

// The ways in which a person can put the warehouse `copy` in the place of the one that `dw` names.
type Replacement = switch_link | remove_and_copy | move_folder | move_file | overwrite_file

fn replace_warehouse(way: Replacement) {
  match way {
    :switch_link => {
      file_details.make_symlink("copy", "link")
      io.rename("link", "dw")
    }
    :remove_and_copy => {
      io.remove_tree("dw")
      io.make_folders("dw")
      io.copy_file("copy/warehouse.bin", "dw/warehouse.bin")
    }
    :move_folder => {
      io.rename("dw", "old")
      io.rename("copy", "dw")
    }
    :move_file => io.rename("copy/warehouse.bin", "dw/warehouse.bin")
    :overwrite_file => file_changes.create("dw/warehouse.bin").add(io.read("copy/warehouse.bin"))
  }
}

// This runs beside the tool, as the program of that name, and takes no lock.
fn by_hand(job: Str) -> u8 {
  match job {
    "tidy" => for folder in ["dw", "old", "copy"] { io.remove_tree("./{folder}") }
    "make_link" => {
      io.rename("dw", "old")
      file_details.make_symlink("old", "dw")
    }
    else => replace_warehouse(Replacement.from_name(job) else panic("there's no other job"))
  }

  0
}

fn do_by_hand(job: Str) { expect run_command("", program: job).exit_code == 0 }

// What became of a load during which its warehouse was replaced.
type Fate = added_to_copy | refused | overwrote_copy | came_before_copy

// Pauses a load before its nth file operation, replaces its warehouse, and loads into the
// replacement. Returns none if the load has fewer operations than that.
fn fate_of_load(way: Replacement, n: Int) -> Fate? {
  do_by_hand("tidy")
  expect run_command("--warehouse copy load copied").exit_code == 0
  expect latefacts("load north").exit_code == 0
  was = read_file_bytes("dw/warehouse.bin")
  if way == :switch_link { do_by_hand("make_link") }

  (slow, later) = sim.pause_at_file_operation(
    n,
    1s,
    () => latefacts("load south"),
    _ => {
      do_by_hand(way.name)
      latefacts("load later")
    },
  )

  later_load = try later
  expect later_load.exit_code == 0
  sales = rows("sales")
  ids = sales.map(row => Text(row.cut(',').0)).sorted().join(" ")
  if slow.exit_code == 0 and ids == "l1 n1 n2 s1" { return :overwrote_copy }

  expect sales[0] == "c1,2027-01-06,1,1,1,1.00"
  expect rows("customers")[0] == "1,c9,1,placeholder,Unknown,Unknown,Unknown"
  if slow.exit_code == 0 and ids == "c1 l1 s1" { return :added_to_copy }

  expect ids == "c1 l1"
  if slow.exit_code == 0 { return :came_before_copy }

  expect slow == failure(2, "dw: the warehouse changed while this load ran, so nothing was saved")
  if way is :switch_link | :move_folder { expect read_file_bytes("old/warehouse.bin") == was }
  :refused
}

test "if a warehouse is replaced before a save's last look, the load adds to it or is refused"
    with scenarios {
  way = each(Replacement.all)
  files: [(Str, [u8])] = [
    ("north", north),
    ("south", south),
    ("copied", sales_header + "c1,2027-01-06,c9,jam,1,1\n"),
    ("later", sales_header + "l1,2027-01-07,c8,fig,1,1\n"),
  ]
  scenarios.run(
    main.main,
    autostart: false,
    files: files,
    other_programs: job => by_hand(job),
    () => {
      var fates = List<Fate>()
      while fate_of_load(way, fates.size + 1) is some(fate) { fates.push(fate) }

      // No system call compares a file and replaces it in one step. So between a save's last look
      // and its rename, a file that's put into the same folder is lost, as README.md says.
      is_same_folder = way is :move_file | :overwrite_file
      expect fates.count(fate => fate == :overwrote_copy) <= if is_same_folder { 5 } else { 0 }
      expect fates.count(fate => fate is :overwrote_copy | :came_before_copy) <= 8

      fates.retain(fate => fate != :overwrote_copy)
      fates.dedup()
      expect fates == [:added_to_copy, :refused, :came_before_copy]
    },
  )
}
