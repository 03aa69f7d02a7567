// What `shrink` leaves on the disk, even if something fails.
import server/scenarios {
  check_all_or_nothing, main_host, read_file, read_file_bytes, run_command, write_file,
}
import ../main { repetitive, with_tool, write_code }

test "the map is written even if the image doesn't fit" with scenarios {
  with_tool(() => {
    write_code("in.bin", "lower ".repeat(9000) + "halt")
    result = run_command("shrink in.bin out.bin --keep 0-9001 --map out.map")
    expect result.exit_code == 1 and result.stdout.contains("0x0000-0x2329 is now 0x0000-0x2329")
    expect read_file("out.map")?.ends_with("\n0x2328 0x2328\n") == true
  })
}

test "if the map can't be written, the output stays as it was" with scenarios {
  with_tool(() => {
    write_code("in.bin", repetitive)
    write_file("out.bin", "old")
    result = run_command("shrink in.bin out.bin --map missing/out.map")
    expect result.exit_code == 2 and result.stdout == "" and read_file("out.bin") == "old"
  })
}

test "if the disk fills up, the map and the output are both old or both new" with scenarios {
  with_tool(() => {
    write_code("in.bin", "lower raise halt")
    for name in ["out.bin", "out.map"] { write_file(name, "") }
    room = each(0..=50)
    main_host().edit_disk((edit disk) => { disk.free_bytes = room })

    // The image has 3 bytes, and the map 42.
    exit_code = run_command("shrink in.bin out.bin --map out.map").exit_code
    sizes = ["out.bin", "out.map"].filter_map(name => read_file_bytes(name)?.size)
    if room < 45 {
      expect exit_code == 2 and sizes == [0, 0]
    } else {
      expect exit_code == 0 and sizes == [3, 42]
    }
  })
}

test "whatever fails, the output is never half an image" with scenarios {
  with_tool(() => {
    write_code("big", repetitive)
    write_code("small", "halt")
    check_all_or_nothing("shrink big small")
  })
}

test "whatever fails, neither the map nor the output is half written" with scenarios {
  set_time_limit(120s)
  with_tool(() => {
    write_code("in.bin", repetitive)
    expect run_command("shrink in.bin out.bin --map out.map").exit_code == 0

    // A crash can come between the two files, so each is tried with the other up to date.
    write_file(each("out.map", "out.bin"), "old")
    check_all_or_nothing("shrink in.bin out.bin --map out.map")
  })
}
