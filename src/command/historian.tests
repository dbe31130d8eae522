// The workload that the `historian` command makes up.
import server/scenarios { run_command }
import ../main { with_tool }

test "a historian runs for the hours that are asked for, and its seed changes it" with scenarios {
  with_tool(() => {
    steps = run_command("historian --tags 10 --hours 30").stdout
    expect steps.count("new block") == 300 and steps.count("pause") == 1
    expect steps != run_command("historian --tags 10 --hours 30 --seed 1").stdout
  })
}
