// Runs of main that try how the two files are saved, whatever is there already and whatever fails.
import file_details
import io
import server/scenarios { Peers, check_concurrent, main_host, read_file, run_command, write_file }
import ../main {
  command, either_way, expect_published, expect_refused, expected_explanation, expected_table,
  mode_of, set_mode, with_complaints, with_servers,
}
import ../test_helpers/fake_servers { FakeServers }
import ../test_helpers/records { complaints_in, group }

with scenarios
with Peers = FakeServers.new()

test "whatever fails, a table is whole and explained, and running again finishes the job" {
  with_servers(() => {
    run = simulate(() => run_command(command))
    if run.exit_code == 0 or read_file("table.csv") is not none { expect_published() }

    expect run_command(command).exit_code == 0
    expect_published()
  })
}

test "a file with other contents is never replaced, and then nothing else is saved" {
  (taken, other) = each(("table.csv", "why.csv"), ("why.csv", "table.csv"))
  with_servers(() => {
    write_file(taken, "earlier")
    run = run_command(command)
    expect run.exit_code == 3 and run.stderr.contains("won't be replaced")
    expect read_file(taken) == "earlier" and read_file(other) is none
  })
}

test "a table without subtotals isn't replaced by one with them" {
  with_servers(() => {
    expect run_command(command).exit_code == 0
    expect run_command("{command} --subtotals").exit_code == 3
    expect_published()
  })
}

test "a table without percentages isn't replaced by one with them" {
  with_servers(() => {
    expect run_command(command).exit_code == 0
    expect run_command("{command} --percent").exit_code == 3
    expect_published()
  })
}

test "two runs at once never mix one's table with the other's explanation" {
  second =
    each(command, command + " --threshold 7", command + " --subtotals", command + " --percent")
  with_servers(() => check_concurrent(command, second))
}

test "the explanation can't be saved as the table" {
  with_servers(() => {
    expect_refused(command.replace("why.csv", "table.csv"), 2, "separate files")
    expect_refused(command.replace("why.csv", "./table.csv"), 3, "separate files")
  })
}

test "whatever fails, two names for one file never leave the explanation in the table's place" {
  with_servers(() => {
    _ = simulate(() => run_command(command.replace("why.csv", "./table.csv")))
    expect read_file("table.csv") is none
  })
}

test "nor do two names that differ in case, on a disk that ignores it" {
  on_a_mac(() => {
    _ = simulate(() => run_command(command.replace("why.csv", "Table.csv")))
    expect read_file("table.csv") is none and read_file("Table.csv") is none
  })
}

// Runs the command on a disk that ignores case and how accents are encoded, as a Mac's does.
fn on_a_mac(scene: fn()) {
  with_servers(() => {
    main_host().edit_disk(disk => disk.ignores_case = true)
    write_file("out/other", "")
    write_file("private/other", "")
    scene()
  })
}

test "however one file is spelled twice, the explanation is never written to it" {
  folder = each("out", "OUT", "./out", "./Out", "Out/.", "private/../Out")
  name = each("\u{e9}t\u{e9}.csv", "\u{c9}t\u{e9}.CSV", "e\u{301}te\u{301}.csv")
  on_a_mac(() => {
    // Any attempt to save would be reported as a full disk.
    main_host().edit_disk(disk => disk.free_bytes = 0)
    arguments = command
      .replace("table.csv", "./out/./\u{e9}t\u{e9}.csv")
      .replace("why.csv", "{folder}/{name}")
    expect_refused(arguments, 3, "separate files")
  })
}

test "the two files may have one name in different folders" {
  on_a_mac(() => {
    expect run_command(command.replace("table", "out/q4").replace("why", "private/q4")).exit_code
      == 0
    expect read_file("out/q4.csv") == expected_table
  })
}

test "no table is published if its explanation can't be saved" {
  with_servers(() => expect_refused(command.replace("why.csv", "missing/why.csv"), 3, "missing"))
}

// ## Who can read the explanation

fn forty_ten_and_two() -> List<Text> {
  complaints_in([
    group("spam", :upheld, "North", 40),
    group("spam", :dismissed, "North", 10),
    group("spam", :undecided, "North", 2),
  ])
}

test "an explanation that's already there is made private, whether or not its table is" {
  (arguments, has_table) = (either_way(), each(true, false))
  with_complaints(forty_ten_and_two(), () => {
    expect run_command(arguments).exit_code == 0
    saved = (read_file("table.csv"), read_file("why.csv"))
    set_mode("why.csv", 0o644)
    if not has_table { main_host().run_function(() => io.remove("table.csv")) }

    expect run_command(arguments) == scenarios.CommandResult {}
    expect (read_file("table.csv"), read_file("why.csv")) == saved
    expect mode_of("why.csv") == 0o600
  })
}

test "an explanation with other contents keeps its permissions" {
  arguments = either_way()
  with_complaints(forty_ten_and_two(), () => {
    write_file("why.csv", "earlier")
    set_mode("why.csv", 0o644)
    expect run_command(arguments).exit_code == 3
    expect read_file("why.csv") == "earlier" and mode_of("why.csv") == 0o644
  })
}

fn is_private(file: Path) -> Bool { mode_of(file) is some(mode) and (mode & 0o077) == 0 }

type Found = nothing | copy_of_it | link_to_copy
type Mode = Int where 0o400 <= it <= 0o777

fn leave_explanation(found: Found, mode: Mode) {
  file: Path = match found {
    :nothing => return
    :copy_of_it => "why.csv"
    :link_to_copy => "copy.csv"
  }

  main_host().run_function(() => {
    io.save(file, expected_explanation)
    file_details.chmod(file, mode)
    io.sync(file)
    if found == :link_to_copy { file_details.make_symlink(file, "why.csv") }
  })
}

test "whatever was there, the explanation ends up private, or there's a warning if it can't" (
  found: Found,
  mode: Mode,
  disk_ignores_modes: Bool,
) {
  with_servers(() => {
    if disk_ignores_modes {
      main_host().edit_disk(disk => disk.fixed_mode = mode | 0o644)
    }

    leave_explanation(found, mode)
    run = run_command(command)
    expect run.exit_code == 0 and read_file("table.csv") == expected_table
    expect main_host().run_function(() => io.read_text("why.csv")) == expected_explanation
    expect is_private("why.csv") != disk_ignores_modes
    expect run.stderr.contains("why.csv") == disk_ignores_modes
  })
}

test "whatever fails, no table is saved until its explanation is private, or there's a warning" {
  with_servers(() => {
    leave_explanation(:copy_of_it, 0o644)
    run = simulate(() => run_command(command))
    if run.exit_code == 0 or read_file("table.csv") is not none {
      expect is_private("why.csv") or run.stderr.contains("warning")
    }
  })
}
