// These tests run the real main on a simulated machine.
import server/scenarios { run_command, start_command }

fn with_tool(scene: fn()) { scenarios.run(main, autostart: false, scene) }

test "the evening ends at quit, or when the input does" with scenarios {
  with_tool(() => {
    ended = run_command("--seed 1", input: "left\n\n")
    expect ended.exit_code == 0 and ended.stderr == "" and ended.stdout.count("\nScene ") == 3
    expect ended.stdout.ends_with("(To see this serial again, use --seed 1.)\n")
    expect run_command("--seed 1", input: "left\r\n\r\nquit\r\nleft\r\n") == ended
  })
}

test "the seed that's printed replays the evening" with scenarios {
  with_tool(() => {
    first = run_command("", input: "left\nwait\n")
    seed = first.stdout.words().last() else panic("it printed something")
    expect run_command("--seed {seed.trim_suffix(".)")}", input: "left\nwait\n") == first
  })
}

test "each paragraph is printed whole and in order, however it's wrapped" with scenarios {
  seed = each(1, 2)
  shouts = ["why?", "left", "wait", "who did it?", "what else?", "cast", "scene 30", "help", "quit"]
  var roof = Roof.new(seed)
  var expected = roof.climb_up().join("\n") + "\n\n"
  for shout in shouts { expected.add(roof.respond(shout).join("\n") + "\n\n") }
  expected.add("(To see this serial again, use --seed {seed}.)\n")

  with_tool(() => {
    printed = run_command("--seed {seed}", input: shouts.join("\n")).stdout
    expect printed.contains("\n  ") and printed.replace("\n  ", " ") == expected
  })
}

test "a seed has to be a number" with scenarios {
  with_tool(() => {
    refused = run_command("--seed soap")
    expect refused.exit_code == 2 and refused.stdout == "" and refused.stderr.contains("--seed")
  })
}

test "a reader that goes away ends the tool with 141" with scenarios {
  with_tool(() => {
    process = start_command("")
    process.close_output()
    expect process.wait_for_exit(1m) == 141
  })
}
