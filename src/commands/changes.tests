// A fields.csv that changes during a run. survey.tests does the same to the maps.
import io
import sim
import server/scenarios { CommandResult, main_host, run_command, write_file }
import ../studies { set_time, two_years, with_study }

// Runs a command once for each of its file operations. Each time, `reset` is called first, and
// `meanwhile` just before that operation.
fn interrupted_runs(command: Str, reset: fn(), meanwhile: concurrent fn()) -> List<CommandResult> {
  var runs = List<CommandResult>()
  loop {
    reset()
    (run, paused) =
      sim.pause_at_file_operation(runs.size + 1, 1m, () => run_command(command), _ => meanwhile())
    if paused is none { return runs }
    runs.push(run)
  }
}

const first_fields = "field,boundary\n{(two_years.fields else []).join("\n")}"
const late_field = "\nlate,\"POLYGON ((0 0, 3 0, 3 2, 0 2, 0 0))\""

test "a report doesn't silently leave out a field that's written during the run" with scenarios {
  with_study(two_years, () => {
    runs = interrupted_runs(
      "sequences s",
      () => write_file("s/fields.csv", first_fields),
      () => write_file("s/fields.csv", "{first_fields}{late_field}"),
    )
    for run in runs {
      expect run.exit_code == 2 or run.stdout.contains("\nlate,6,")
    }
  })
}

// Writes fields.csv in place, and then sets its time.
fn write_fields_at(text: Str, nanoseconds: Int) {
  write_file("s/fields.csv", text)
  main_host().edit_disk((edit disk) => {
    with Fs, Disk, FileInfo, FileControl = edit disk { set_time("s/fields.csv", nanoseconds) }
  })
}

test "whenever and however fields.csv changes, a report is of the new file, or else it stops"
    with scenarios {
  command = each("sequences s", "divided s", "returns s --interval 2", "plantings s")

  // A blank first line keeps the file from being read in pieces.
  first = "{each("", "\n")}{first_fields}"
  (second, nanoseconds): (Text, Int) = each(
    ("{first}{late_field}", 0),
    (first.cut_last('\n').0, 0),
    (first.replace("-7a", "-7b"), -1_000_000_000),
    (first, 1),
  )
  with_study(two_years, () => {
    runs = interrupted_runs(
      command,
      () => write_fields_at(first, 0),
      () => write_fields_at(second, nanoseconds),
    )
    write_fields_at(second, nanoseconds)
    whole = run_command(command)
    expect whole.exit_code == 0

    // A change is too early to matter until the file is open. From then on, it always stops the
    // run.
    stopped = CommandResult {
      exit_code: 2,
      stderr: "weaver: {io.error("s/fields.csv", :changed)}\n",
    }

    early = runs.count(run => run == whole)
    expect early < runs.size and runs[early..].all(run => run == stopped)
  })
}
