import server/scenarios { CommandResult, run_command }

const gentle = "rate 12\nband pass 0 2 -3 1\nband stop 4 6 none -10\n"

fn with_tool(scene: fn()) {
  scenarios.run(main, autostart: false, files: [("gentle.mask", gentle)], scene)
}

fn refused(message: Str) -> CommandResult {
  CommandResult { exit_code: 2, stderr: "maskfit: {message}\n" }
}

test "a mask that's met exits with 0, from a file or from standard input" with scenarios {
  with_tool(() => {
    result = run_command("gentle.mask --bits 4")
    expect result.exit_code == 0 and result.stderr == ""
    expect result.stdout.starts_with("PASS: the mask is met by 3 taps of 4 bits\n")
    expect run_command("- --bits 4", input: gentle) == result
  })
}

test "a mask that isn't met exits with 1, and says what to raise" with scenarios {
  with_tool(() => {
    short = run_command("gentle.mask --max-taps 2")
    expect short.exit_code == 1 and short.stdout.starts_with("FAIL")
    expect short.stderr.ends_with("None fits before rounding either, so raise --max-taps.\n")

    coarse = run_command("- --bits 2 --max-taps 3", input: "rate 2\nband flat 0 1 -3 -2.9")
    expect coarse.exit_code == 1 and coarse.stdout.starts_with("FAIL")
    expect coarse.stderr.ends_with(
      "Length 1 fits before rounding, so raise --bits, or else --max-taps.\n"
    )
  })
}

test "a contradiction is refused with both bands named, and nothing is published" with scenarios {
  with_tool(() => {
    expect run_command("-", input: gentle + "band notch 1 3 none -20") == refused(
      "the mask leaves no room from 1 to 2 Hz: band pass needs at least -3 dB, "
        + "and band notch allows at most -20 dB"
    )
  })
}

test "other bad input exits with 2" with scenarios {
  with_tool(() => {
    expect run_command("missing") == refused("\"missing\": no such file or folder")
    expect run_command("-", input: gentle + "rate 8")
      == refused("line 4: the sample rate is given twice")
    expect run_command("-", input: gentle + "band far 5 7 none -20")
      == refused("band far ends above half the sample rate")
    expect run_command("gentle.mask --bits 1").exit_code == 2
    expect run_command("gentle.mask --bits 54").exit_code == 2
    expect run_command("gentle.mask --max-taps 0").exit_code == 2
  })
}
