// What happens to the files when the map can't be saved.
import file_details
import server/scenarios { CommandResult, check_all_or_nothing, run_command }
import /src/main { all_files, refusal_of, with_tool }
import ./commands { given_as, layout, six_cells }

test "a map that can't be saved exits with 1" with scenarios {
  with_tool(() => {
    expect run_command("{layout} -o missing/map.ppm") == CommandResult {
      exit_code: 1,
      stderr: "fixmap: \"missing/map.ppm\": no such file or folder\n",
    }
  })
}

test "a missing folder is reported without first choosing 10 of 20 on a fine grid" with scenarios {
  sites = List.filled_by(20, at => "{(at + 1) * 1777 % 5000},{(at + 1) * (at + 1) * 613 % 3750}")
  offered = given_as("--candidate", sites.map(site => site[..]))
  fine = "-t 2500,1900 --range 9000 --bearing-error 2 --grid 1000x750 --cell-size 5 --target 40"
  with_tool(() => {
    ran = run_command("{fine} {offered} --choose 10 -o missing/map.ppm")
    expect ran.exit_code == 1 and ran.stdout == "" and ran.stderr.contains("no such file or folder")
  })
}

table BadOut     | path: Str         | reason: Str {
  missing_folder | "missing/map.ppm" | "no such file or folder"
  below_a_file   | "old.ppm/map.ppm" | "it isn't a folder"
  folder         | "locked"          | "it's a folder"
  locked_folder  | "locked/map.ppm"  | "access is denied"
  read_only_file | "old.ppm"         | "access is denied"
}

test "a file that can't be made exits with 1, or 2 if an option is wrong, and adds none"
    with scenarios {
  out = each(BadOut.all)
  with_tool(() => {
    scenarios.main_host().run_function(() => {
      file_details.make_folder("locked", 0o555)
      file_details.chmod("old.ppm", 0o444)
    })

    before = all_files()
    for more in ["", "--target 75 --candidate 1,1 --candidate 299,1 --choose 1"] {
      expect run_command("{layout} {more} -o {out.path}")
        == CommandResult { exit_code: 1, stderr: "fixmap: \"{out.path}\": {out.reason}\n" }
    }

    for wrong in ["--zoom 0", "--seed 1 --seed 2", "--target 75 --area '0,0 9,0 0,9'"] {
      _ = refusal_of("{layout} {wrong} -o {out.path}")
    }

    expect all_files() == before
  })
}

test "a folder that's named as the map keeps its files" with scenarios {
  with_tool(() => {
    scenarios.write_file("maps/notes.txt", "keep me\n")
    before = all_files()
    expect run_command("{six_cells} -o maps")
      == CommandResult { exit_code: 1, stderr: "fixmap: \"maps\": it's a folder\n" }
    expect all_files() == before
  })
}

test "a disk that fills up during the save exits with 1, and keeps the old map" with scenarios {
  name = each("old.ppm", "new.ppm")
  with_tool(() => {
    scenarios.main_host().edit_disk(disk => disk.free_bytes = 100)
    before = all_files()
    ran = run_command("{layout} -o {name}")
    expect ran == CommandResult { exit_code: 1, stderr: "fixmap: \"{name}\": the disk is full\n" }
    expect all_files() == before
  })
}

test "whatever fails, the file is the old map or the whole new one" with scenarios {
  with_tool(() => check_all_or_nothing("{layout} --zoom 1 -o old.ppm"))
}
