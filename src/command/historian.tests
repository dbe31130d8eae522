// The workload that the `historian` command makes up.
import server/scenarios { run_command }
import ../main { output_of, with_tool }

test "each hour, every tag gets a block that links to the one before" with scenarios {
  with_tool(() => {
    expect output_of("historian --tags 2 --hours 2") == """
      new plant 2 0
      root plant
      new tag0 2 48
      link plant 0 tag0
      new tag1 2 48
      link plant 1 tag1
      new block0.0 1 240
      link tag0 0 block0.0
      new block1.0 1 240
      link tag1 0 block1.0
      new block0.1 1 240
      link block0.1 0 block0.0
      link tag0 0 block0.1
      new block1.1 1 240
      link block1.1 0 block1.0
      link tag1 0 block1.1

      """
  })
}

test "a historian runs for the hours that are asked for, and its seed changes it" with scenarios {
  with_tool(() => {
    steps = run_command("historian --tags 10 --hours 30").stdout
    expect steps.count("new block") == 300 and steps.count("pause") == 1
    expect steps != run_command("historian --tags 10 --hours 30 --seed 1").stdout
  })
}
