// These tests run the real main on a simulated machine.
import server/scenarios { CommandResult, run_command }

// Runs the command on a machine whose only file is in.csv.
fn run(arguments: Str, file: Str, check: fn(CommandResult)) {
  scenarios.run(main, autostart: false, files: [("in.csv", file)], () => {
    check(run_command(arguments, input: file))
  })
}

const untidy = """
  material,old,new,note
  a,10,11,
  a,12,13,
  b,490,>500,
  b,480,495,
  c,<2,<3,
  "d\u{1b}[2J",7,,clotted
  """

test "the report accounts for every material and every excluded reading" with scenarios {
  run(each("in.csv", "-"), untidy, result => {
    expect result.stdout == """
      Readings
        2 pairs from 4 materials, 2 of them averaged from repeats
        3 readings excluded as beyond range: 1 old, 2 new
        Material b uses its other readings: 1 new reading beyond range
        Material c is left out: 1 old reading beyond range, 1 new reading beyond range
        Material d\u{fffd}[2J is left out: no new reading
        Columns not used: note

      """
  })
}

test "a file that's missing or wrong gets a message and no report" with scenarios {
  (file, message) = each(
    ("x.csv", "agreement: \"x.csv\": no such file or folder\n"),
    ("in.csv", "agreement: in.csv: line 2: the material has no name\n"),
  )
  run(file, "material,old,new\n,1,2\n", result => {
    expect result == CommandResult { exit_code: 2, stderr: message }
  })
}
