// These tests run the real main on a simulated machine.
import server/scenarios { becomes_true, run_command, start_command }

fn with_tool(scene: fn()) { scenarios.run(main, autostart: false, scene) }

test "each line is answered before the next is typed" with scenarios {
  with_tool(() => {
    process = start_command("--seed 1")
    expect becomes_true(1s, () => process.stdout().ends_with("Your move?\n"))
    process.type_text("haul kirk\n")
    expect becomes_true(1s, () => process.stdout().contains("You're at Kirk with 5 logs"))
    process.type_bytes([0xff, '\n'])
    expect becomes_true(1s, () => process.stdout().ends_with("help or quit.\n"))
    process.type_text("quit\n")
    expect process.wait_for_exit(1s) == 0
  })
}

test "the end of the input quits, and the seed that's shown deals the same game" with scenarios {
  with_tool(() => {
    first = run_command("", input: "k\n")
    expect first.exit_code == 0 and first.stdout.contains("walk home")
    seed = first.stdout.words().last() else panic("something was printed")
    expect run_command("--seed {seed}", input: "k\n") == first
  })
}

test "a seed has to be a number" with scenarios {
  with_tool(() => { expect run_command("--seed snow").exit_code == 2 })
}

// Returns the line of the first board that tells you your secret.
fn secret_in(output: Str) -> Text {
  copy (output.lines().first_where(line => line.starts_with("Your secret"))
    else panic("it's shown"))
}

test "the weather differs from one fresh week to the next, and from one seed to the next"
    with scenarios {
  with_tool(() => {
    var fresh = Set<Text>(), seeded = Set<Text>()
    for seed in 0..30 {
      fresh.add(secret_in(run_command("").stdout))
      seeded.add(secret_in(run_command("--seed {seed}").stdout))
    }

    // There are 24 secrets, and 30 fair deals have about 17 of them.
    expect fresh.size > 10 and seeded.size > 10
  })
}

// Starts a fresh week and quits. Returns the seed that's shown.
fn fresh_seed() -> Int {
  run_command("").stdout.words().last()?.to_int() else panic("the seed comes last")
}

// A billion seeds can be tried against the first board in under a minute.
test "a fresh week can't be found by trying the first billion seeds" with scenarios {
  with_tool(() => { expect fresh_seed() >= 1_000_000_000 })
}

// There are about 2^34 deals. With 2^63 seeds, each deal has so many that a search for those that
// fit the board says nothing of the weather. game.tests checks that the deal uses all these bits.
test "each of a fresh seed's 63 bits is a toss-up" with scenarios {
  with_tool(() => {
    seeds = List.filled_by(100, _ => fresh_seed())
    for bit in 0..63 {
      // That's five standard deviations either way.
      expect 25 <= seeds.count(seed => (seed >> bit) & 1 == 1) <= 75
    }
  })
}

test "the seed isn't shown until the last line" with scenarios {
  with_tool(() => {
    output = run_command("--seed 987654321", input: "help\nlook\np k\nk\nquit\n").stdout
    expect output.count("987654321") == 1 and output.ends_with("--seed 987654321\n")
  })
}

test "a stray q doesn't throw the race away" with scenarios {
  with_tool(() => {
    output =
      run_command("--seed 5", input: "i\nm\ni\nq\nQU\nqui\nq now\nd q\nlook\nQUIT\nlook\n").stdout
    [.., refusals_and_board, ending] =
      output.split_text("Your move?\n").list() else panic("it asked")
    expect refusals_and_board.lines().first_items(6) == [
      "To give up the race, type quit in full.",
      "To give up the race, type quit in full.",
      "To give up the race, type quit in full.",
      "Write it as: quit",
      "Write it as: dawn [MOVE]",
      "Day 1 of 7, hour 4 of 4",
    ]
    expect ending
      == "You unhitch your horse and walk home.\nTo race this week again, use --seed 5\n"
  })
}

const digging_rule = """
  take care where you spend the night.
  A rival may dig up your last road, and the board can't warn you of that.
  """

test "the opening rules and help both say that a rival may strand you" with scenarios {
  with_tool(() => {
    expect run_command("--seed 22").stdout.count("\n{digging_rule}\n") == 1
    expect run_command("--seed 22", input: "help\n").stdout.count("\n{digging_rule}\n") == 2
  })
}

test "a race ends with the scores, who shares the win, and the seed" with scenarios {
  with_tool(() => {
    output = run_command("--seed 250", input: "i\nm\ni\na\n".repeat(3) + "r\n".repeat(4)).stdout
    expect output.lines().last_items(7) == [
      "Oskar delivered 24 logs.",
      "Rut delivered 24 logs.",
      "Marit delivered 17 logs.",
      "You delivered 13 logs, and left 5 in the mud.",
      "",
      "Oskar and Rut share the win.",
      "To race this week again, use --seed 250",
    ]
  })
}

const readme: Str = embed "../README.md"

test "README.md's first few moves run as shown" with scenarios {
  with_tool(() => {
    output = run_command("--seed 5", input: "inn\nmill\nweather\ninn\naspen\n").stdout
    [_, board, _, inn, _, mill, _, weather, _] =
      readme.split_text("```\n").list() else panic("it shows four answers")
    expect output.contains(board + inn) and output.contains(mill + weather)
    expect output.contains("*** Night 1 brings")
  })
}
