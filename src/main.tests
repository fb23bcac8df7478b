// These tests run the real main on a simulated machine.
import server/scenarios { CommandResult, read_file, read_file_bytes, run_command, write_file }
import ./machine { block, on_machine, pattern, run_rescue }

const map_size = 100_000

fn with_drive(scene: fn()) {
  picture = pattern(map_size)
  files: List<(Str, [u8])> = [
    ("drive/atas/junho.txt", "ata de junho"),
    ("drive/mapa.png", picture),
    ("drive/vazio", ""),
  ]
  on_machine(main, files, scene)
}

fn copy_of(path: Str) -> List<u8>? { read_file_bytes("to/{destination.copy_path(path)}") }

fn expect_all_rescued() {
  expect read_file("to/rescued/atas/junho.txt") == "ata de junho"
  expect read_file_bytes("to/rescued/mapa.png") == pattern(map_size)
  expect read_file("to/rescued/vazio") == ""
  expect copy_of("mapa.png") is none and copy_of("atas/junho.txt") is none
}

test "a healthy drive is copied whole" with scenarios {
  with_drive(() => {
    summary = "Files: 3 whole, 0 incomplete. Bytes: 100,012 recovered, 0 missing.\n"
    expect run_rescue() == CommandResult { stdout: summary }
    expect_all_rescued()
    expect read_file("to/missing.txt") == "Rescue of \"/here/drive\"\n{summary}"
  })
}

test "a block that fails or hangs is all that's lost" with scenarios {
  with_drive(() => {
    write_file("faults", "{each("fail", "hang")} read mapa.png 70000")
    expect run_rescue().exit_code == 1

    var expected = pattern(map_size)
    for at in 17 * block..18 * block { expected[at] = 0 }
    expect copy_of("mapa.png") == expected and read_file_bytes("to/rescued/mapa.png") is none
    expect read_file("to/rescued/atas/junho.txt") == "ata de junho"
    expect read_file("to/missing.txt") is some(map)
      and map.contains("0..69632\n  missing 69632..73728 (4 failures)\n  recovered 73728..100000\n")
  })
}

test "a later run tries only what's missing, and only if it has more tries" with scenarios {
  with_drive(() => {
    write_file("faults", "fail read mapa.png 70000")
    expect run_rescue().exit_code == 1

    // The drive now reads that block, and has lost others that were recovered.
    write_file("faults", "fail read mapa.png 0\nhang open atas/junho.txt")
    expect run_rescue() is CommandResult { exit_code: 1, stderr: "", .. }
    expect run_rescue("--tries 5").exit_code == 0
    expect_all_rescued()
  })
}

test "what can't be listed, examined or opened doesn't hold up the rest" with scenarios {
  with_drive(() => {
    fault = each("list atas", "inspect atas", "inspect atas/junho.txt", "open atas/junho.txt")
    write_file("faults", "{each("fail", "hang")} {fault}")
    result = run_rescue()
    expect result.exit_code == 1 and result.stderr.count("couldn't") == 4
    expect read_file_bytes("to/rescued/mapa.png") == pattern(map_size)
    expect read_file("to/missing.txt") is some(map) and map.contains("\"atas")

    write_file("faults", "")
    expect run_rescue("--tries 5").exit_code == 0
    expect_all_rescued()
  })
}

fn refusal(arguments: Str) -> Text {
  result = run_command("run {arguments}")
  expect result.exit_code == 2 and result.stdout.is_empty()
  result.stderr
}

test "a mistaken command is refused before anything is written" with scenarios {
  with_drive(() => {
    write_file("wishes", "atas\n!mapa")
    write_file("mine/missing.txt", "not the rescue's")
    expect refusal("nowhere --to to").contains("can't rescue \"nowhere\"")
    expect refusal("drive --to drive/atas/new").contains("it overlaps the destination")
    expect refusal("drive/atas --to drive").contains("it overlaps the destination")
    expect refusal("drive --to mine").contains("already has \"missing.txt\"")
    expect refusal("drive --to to --priorities wishes").contains("line 2 of the priorities")
    expect refusal("drive --to to --tries 0").contains("at least 1")
    expect refusal("drive --to to --timeout 0s").contains("more than 0s")
    expect not scenarios.main_host().edit_disk(disk => {
      disk.is_folder("to") or disk.is_folder("drive/atas/new") or disk.is_folder("mine/journal")
    })
  })
}
