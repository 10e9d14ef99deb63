// The messages and exit codes of runs that fail.
import server/scenarios { run_command, start_command }
import /src/main { refused, solo, with_tool }

test "each failure has its message and exit code" with scenarios {
  with_tool(() => {
    expect run_command("", input: "{solo}play: AS 3H")
      == refused(1, "line 7: Bo can't play 3H: the rules allow only KS")
    expect run_command("", input: "") == refused(1, "a deal needs 4 hands, and this has 0")
    expect run_command("binary") == refused(1, "the deal isn't UTF-8 text")
    expect run_command("missing.deal") == refused(2, "\"missing.deal\": no such file or folder")
    expect run_command("--fast").exit_code == 2
    expect run_command("--help").stdout.contains("usage")
  })
}

test "bad points are refused, with the line and what's at fault" with scenarios {
  hands = "hand N: AS 2S\nhand E: KS 3S\nhand S: QS 4S\nhand W: JS 5S\n"
  with_tool(() => {
    expect run_command("", input: "{hands}points 11: AS\npoints 4: KS AS\n")
      == refused(1, "line 6: AS was already given points on line 5")
    expect run_command("", input: "{hands}points 1000: AS\ntrick-points: -1001\n")
      == refused(1, "line 6: -1001 isn't a whole number from -1000 to 1000, written like 10 or -1")
  })
}

test "a reader that goes away ends the tool with 141" with scenarios {
  with_tool(() => {
    process = start_command("squeeze.deal")
    process.close_output()
    expect process.wait_for_exit(1m) == 141
  })
}
