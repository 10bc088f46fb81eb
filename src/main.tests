// These tests run the real main on a simulated machine.
import server/scenarios { CommandResult, run_command }

test "a farm file that's missing or wrong is reported" with scenarios {
  wrong = `{"round":"monday","budget":0,"zones":[]}`
  scenarios.run(main, autostart: false, files: [("wrong.json", wrong)], () => {
    expect run_command("farm.json")
      == CommandResult { exit_code: 2, stderr: "irrigate: \"farm.json\": no such file or folder\n" }
    result = run_command("wrong.json")
    expect result.exit_code == 2 and result.stderr.contains("budget")
  })
}
