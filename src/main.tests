// The command line. The other tests of the whole program are in scenes/, a file for each subject.
import server/scenarios { read_file_bytes, run_command, start_command }
import ./scenes/tool { latefacts, with_tool }

test "a wrong command line exits with 2" with scenarios {
  with_tool(() => {
    expect run_command("--help").stdout.contains("usage")
    expect run_command("load north").exit_code == 2
    expect latefacts("load").exit_code == 2
    expect latefacts("show stores").exit_code == 2
    expect latefacts("load --customers customers --customers customers").exit_code == 2
  })
}

test "--as-of needs a real date and a feed" with scenarios {
  with_tool(() => {
    for date in ["2027-02-29", "2027-1-10", "20270110", "2027-01-10T00:00:00Z", "+027-01-10", ""] {
      expect latefacts("load --as-of={date} --customers customers").exit_code == 2
    }

    expect latefacts("load --as-of 2027-01-10").exit_code == 2
    expect latefacts("load --as-of 2027-01-10 north").exit_code == 2
    expect latefacts("load --as-of 2027-01-10 --as-of 2027-01-11 --customers customers").exit_code
      == 2
    expect read_file_bytes("dw/warehouse.bin") is none
  })
}

test "a reader that goes away ends the tool with 141" with scenarios {
  with_tool(() => {
    expect latefacts("load north").exit_code == 0
    command = each("show sales", "totals --by city", "load south")
    process = start_command("--warehouse dw {command}")
    process.close_output()
    expect process.wait_for_exit(1m) == 141
  })
}
