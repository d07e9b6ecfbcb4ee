// These tests run the real main on a simulated machine.
import server/scenarios { CommandResult, run_command }

with scenarios

const header = "id,exposure,time,ra,dec,error,magnitude\n"

test "alerts that can't be read are refused" {
  scenarios.run(main, autostart: false, () => {
    expect run_command("x.csv") == CommandResult {
      exit_code: 2,
      stderr: "is-that-light-new: \"x.csv\": no such file or folder\n",
    }

    expect run_command("-", input: [255])
      == CommandResult { exit_code: 2, stderr: "is-that-light-new: -: it isn't UTF-8\n" }
    expect run_command("-", input: "{header}a,e1,2027-01-09T03:00:00Z,1,91,0.2,18\n")
      == CommandResult {
        exit_code: 2,
        stderr: "is-that-light-new: -: dec: must be -90 to 90 degrees, on line 2\n",
      }
  })
}
