// These tests run the real main on a simulated machine.
import server/scenarios { becomes_true, run_command, start_command }

fn with_tool(scene: fn()) { scenarios.run(main, autostart: false, scene) }

test "each line is answered before the next is typed" with scenarios {
  with_tool(() => {
    process = start_command("--seed 1")
    expect becomes_true(1s, () => process.stdout().ends_with("Your move?\n"))
    process.type_text("haul kirk\n")
    expect becomes_true(1s, () => process.stdout().contains("You're at Kirk with 5 logs"))
    process.type_bytes([0xff, '\n'])
    expect becomes_true(1s, () => process.stdout().ends_with("help or quit.\n"))
    process.type_text("quit\n")
    expect process.wait_for_exit(1s) == 0
  })
}

test "the end of the input quits, and the seed that's shown deals the same game" with scenarios {
  with_tool(() => {
    first = run_command("", input: "k\n")
    expect first.exit_code == 0 and first.stdout.contains("walk home")
    seed = first.stdout.words().last() else panic("something was printed")
    expect run_command("--seed {seed}", input: "k\n") == first
  })
}

test "a seed has to be a number" with scenarios {
  with_tool(() => { expect run_command("--seed snow").exit_code == 2 })
}
