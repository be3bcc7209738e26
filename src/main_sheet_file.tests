// Which files --sheet may replace, and what's left if the save goes wrong.
import file_details
import io
import sim
import server/scenarios {
  CommandResult, check_all_or_nothing, check_concurrent, main_host, read_file, read_file_bytes,
  run_command, write_file,
}
import ./main {
  far_hill_grid, far_hill_peaks, home_grid, home_peaks, old_sheet, refusal, ridge_grid, ridge_peaks,
  saved_sheet, small_sheet, small_view, stretched, valley, valley_peaks, with_files,
}

fn not_a_sheet(file: Str) -> CommandResult {
  refusal(2, "--sheet {file} would replace a file that isn't a sheet")
}

test "a sheet replaces a file just if it's empty or starts as a sheet does" with scenarios {
  whole = each(
    old_sheet,
    "<!DOCTYPE html>\n",
    " \n<!doctype html>\n",
    "\u{feff}<!doctype html>\n",
    "\u{0}".repeat(20),
    ridge_grid,
    ridge_peaks,
  )
  contents = whole.bytes[..each(0, 1, 14, 15, whole.size)]
  with_files(valley, valley_peaks, () => {
    write_file("view.html", contents)
    result = run_command(small_sheet)
    if contents.is_empty() or contents.starts_with("<!doctype html>") {
      expect result.exit_code == 0 and saved_sheet().ends_with("</html>\n")
      expect run_command(small_sheet) == result
    } else {
      expect result == not_a_sheet("view.html") and read_file_bytes("view.html") == copy contents
    }
  })
}

test "a file that isn't a sheet is refused before the viewpoint is looked for" with scenarios {
  with_files(far_hill_grid, far_hill_peaks, () => {
    write_file("notes.txt", "Bring the stove.\n")
    expect run_command("g.asc p.csv --from Nowhere --sheet notes.txt") == not_a_sheet("notes.txt")
    expect read_file("notes.txt") == "Bring the stove.\n"
  })
}

test "a file that takes the sheet's name while the grid is read is left alone" with scenarios {
  with_files(stretched(valley), valley_peaks, () => {
    (result, _) = sim.pause_at_file_operation(
      each(1, 10, 20),
      1m,
      () => run_command(small_sheet),
      _ => write_file("view.html", valley),
    )
    expect result == not_a_sheet("view.html") and saved_sheet() == valley
  })
}

test "a sheet is never written over the grid or the peak list" with scenarios {
  (file, viewpoint) = (each("./p.csv", "g.asc", "link", "twin"), each("Home Hill", "Nowhere"))
  with_files(home_grid, home_peaks, () => {
    main_host().run_function(() => {
      (
        file_details.make_symlink("p.csv", "link"),
        file_details.make_hard_link("g.asc", "twin"),
      ) catch e {
        panic("{e}")
      }
    })

    expect run_command("g.asc p.csv --from \"{viewpoint}\" --sheet {file}")
      == refusal(2, "--sheet {file} would be written over the grid or the peak list")
    expect (read_file("g.asc"), read_file("p.csv")) == (home_grid, home_peaks)
  })
}

// This machine has no /dev/stdin, so a copy stands in for the pipe. test/run.sh uses a real one.
test "a sheet isn't written over a grid or a peak list that's piped in" with scenarios {
  (inputs, file, piped) =
    each(("pipe p.csv", "g.asc", ridge_grid), ("g.asc pipe", "p.csv", ridge_peaks))
  with_files(ridge_grid, ridge_peaks, () => {
    write_file("pipe", piped)
    expect run_command("{inputs} --from \"Home Hill\" --sheet {file}") == not_a_sheet(file)
    expect read_file(file) == piped
  })
}

test "a sheet that can't be written exits with 3" with scenarios {
  with_files(home_grid, home_peaks, () => {
    file = "no-such-folder/view.html"
    expect run_command(`g.asc p.csv --from "Home Hill" --sheet ` + file)
      == refusal(3, "the sheet {file} wasn't written: \"{file}\": no such file or folder")
  })
}

test "a folder or a denied file can't be written, whatever it holds" with scenarios {
  with_files(valley, valley_peaks, () => {
    write_file("notes", "Not a sheet")
    main_host().edit_disk(disk => { disk.denied = ["notes"] })
    main_host().run_function(() => io.make_folders("folder") catch e { panic("{e}") })
    for (file, reason) in [("folder", "it's a folder"), ("notes", "access is denied")] {
      expect run_command("{small_view} --sheet {file}")
        == refusal(3, "the sheet {file} wasn't written: \"{file}\": {reason}")
    }
  })
}

test "a run that fails leaves the sheet's file as it was" with scenarios {
  with_files("{valley} 7", valley_peaks, () => {
    write_file("view.html", old_sheet)
    expect run_command(small_sheet).exit_code == 1 and saved_sheet() == old_sheet
  })
}

test "the sheet's file is as it was or whole, whatever happens to the disk" with scenarios {
  with_files(valley, valley_peaks, () => {
    write_file("view.html", old_sheet)
    check_all_or_nothing(small_sheet)
  })
}

test "two runs may write one sheet at once" with scenarios {
  with_files(valley, valley_peaks, () => check_concurrent(small_sheet, "{small_sheet} --eye 600"))
}
