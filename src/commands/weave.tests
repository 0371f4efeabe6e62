// What `weave` saves, and where it may save it.
import file_details
import system
import server/scenarios {
  CommandResult, check_all_or_nothing, main_host, read_file_bytes, run_command, write_file,
}
import ../studies { Drawing, mistake, saved_words, two_years, with_study, write_map }

test "weave saves a word for each cell, in the common legend" with scenarios {
  with_study(two_years, () => {
    expect run_command("weave s -o out") == CommandResult {}
    expect saved_words() == [0x21, 0x32, 0x30, 0x21, 0x21, 0x31]
    expect run_command("weave s -o out --from 2020") == CommandResult {}
    expect saved_words() == [2, 3, 3, 2, 2, 3]
    expect run_command("weave s -o out --to 2019") == CommandResult {}
    expect saved_words() == [1, 2, 0, 1, 1, 1]
  })
}

test "weave joins its pieces in order, in a file or on standard output" with scenarios {
  // Each row is a piece of its own, with one crop. 2020 isn't chosen, so its size doesn't matter.
  cells = ["0", "7", "f"].map(code => code.repeat(66_000)).join(" ")
  study = Drawing { maps: [(2019, "0 wheat, 7 canola, f ?", cells), (2020, "7 peas", "77")] }
  with_study(study, () => {
    expected = [u64(1), 2, 0].flat_map(word => List.filled(66_000, word))
    expect run_command("weave s -o out --to 2019") == CommandResult {}
    expect saved_words() == expected
    printed_words = run_command("weave s -o /dev/stdout --to 2019").stdout.bytes.load_le64s(w => w)
    expect printed_words == expected

    // Of two mistakes that different cores find, the first is reported.
    write_map(2019, ["00", "71", "20"].map(codes => codes.repeat(33_000)).join(" "))
    expect run_command("weave s -o out --to 2019") == mistake(
      "maps/2019.map: row 1, column 1 has code 1, which legends.csv doesn't list for 2019"
    )
    expect saved_words() == expected
  })
}

test "an unlisted code stops the run, and nothing is saved" with scenarios {
  with_study(two_years, () => {
    write_map(2020, "177 110")
    expect run_command("weave s -o out") == mistake(
      "maps/2020.map: row 1, column 2 has code 0, which legends.csv doesn't list for 2020"
    )
    expect saved_words() is none
  })
}

test "a mistake leaves no hidden file beside the old histories" with scenarios {
  with_study(two_years, () => {
    write_file("d/out", "old")
    write_map(2020, "177 110")
    expect run_command("weave s -o d/out").exit_code == 1
    var names = List<Text>()
    main_host().edit_disk((edit disk) => {
      names = disk.files.keys().filter(name => name.contains("d/") and name.contains("out"))
    })

    expect names.size == 1 and read_file_bytes("d/out") == copy "old".bytes
  })
}

test "whatever fails, the saved histories are the old ones or the new ones" with scenarios {
  with_study(two_years, () => {
    write_file("out", "old")
    check_all_or_nothing("weave s -o out")
  })
}

test "--out can't be a new file in the study" with scenarios {
  with_study(Drawing { maps: [(2021, "4 wheat, 5 canola", "4455 4455")] }, () => {
    expect run_command("weave s --out s/histories")
      == mistake("--out has to be outside the study, so that it can't replace an input")
    expect read_file_bytes("s/histories") is none
  })
}

test "--out can't reach into the study by a link, even to a file that isn't there yet"
    with scenarios {
  target = each("s/maps/2019.map", "s/maps/2021.map")
  with_study(two_years, () => {
    main_host().edit_disk((edit disk) => {
      with Fs, Disk, FileInfo, FileControl = edit disk {
        file_details.make_symlink(system.any_path(target), "out")
      }
    })

    expect run_command("weave s -o out")
      == mistake("--out has to be outside the study, so that it can't replace an input")
  })
}
