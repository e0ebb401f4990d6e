// These tests run the real main on a simulated machine.
import server/scenarios {
  CommandResult, HostProcess, becomes_true, read_file, read_file_bytes, remove_file, run_command,
  set_disk_fault, start_command, write_file,
}
import ./commands { Verb }

fn with_game(scene: fn()) {
  scenarios.run(main, autostart: false, files: [("notes", "hello")], scene)
}

test "plays until the user quits" with scenarios {
  with_game(() => {
    game = run_command("--seed 1", input: "enter 3e\nnext\nquit\nnext\n")
    expect game.exit_code == 0 and game.stderr == "" and game.stdout.contains("ranked 200th")
    expect game.stdout.contains("Accepted for week 3: Canberra")
      and not game.stdout.contains("Season 1, week 2")
    expect run_command("--seed many").exit_code == 2
  })
}

// A transcript is a game as the user sees it, with "> " before each line that they typed.
const first_look: Str = embed "golden/transcripts/first_look.txt"
const first_tournament: Str = embed "golden/transcripts/first_tournament.txt"
const late_withdrawal: Str = embed "golden/transcripts/late_withdrawal.txt"
const season_review: Str = embed "golden/transcripts/season_review.txt"
const going_broke: Str = embed "golden/transcripts/going_broke.txt"
const after_the_end: Str = embed "golden/transcripts/after_the_end.txt"

fn input_of(transcript: Str) -> Text {
  transcript.lines().filter_map(line => "{try line.strip_prefix("> ")}\n").join("")
}

fn output_of(transcript: Str) -> Text {
  transcript.lines().filter(line => not line.starts_with("> ")).join("\n") + "\n"
}

fn expect_transcript(arguments: Str, transcript: Str) {
  expect run_command(arguments, input_of(transcript))
    == CommandResult { exit_code: 0, stdout: output_of(transcript) }
}

test "the screens, a tournament and a fined withdrawal are just as in their transcripts"
    with scenarios {
  set_time_limit(120s)
  with_game(() => {
    expect_transcript("--seed 1", each(first_look, first_tournament, late_withdrawal))
  })
}

test "a season in the league ends just as in its transcript" with scenarios {
  set_time_limit(120s)
  with_game(() => {
    game = run_command("--seed 1", input: "league 1-52\nnext 99\n{input_of(season_review)}")
    expect game.exit_code == 0 and game.stdout.count("== Season 1") == 52
    expect game.stdout.ends_with(output_of(season_review))
  })
}

test "a finished career resumes at its verdict, and another seed leaves its save alone"
    with scenarios {
  set_time_limit(120s)
  with_game(() => {
    expect_transcript("career --seed 1", going_broke)
    saved = read_file_bytes("career")
    expect_transcript("career", after_the_end)
    expect run_command("career --seed 2", input: "next\n") == CommandResult {
      exit_code: 1,
      stderr: "points: that career was started with another seed\n",
    }

    expect read_file_bytes("career") == saved
  })
}

const readme: Str = embed "../README.md"

test "the README's first game runs as shown" with scenarios {
  blocks = readme.split_text("\n\n")
    .filter(block => block.starts_with("    "))
    .map(block => block.lines().map(line => "{line[4..]}\n").join(""))
  [start, input, bulletin] = blocks else panic("the README has three indented blocks")
  expect start.ends_with("tmp/main --seed 1\n")
  with_game(() => {
    expect run_command("--seed 1", input).stdout.contains(bulletin)
  })
}

test "a resumed career goes on just as if it had never stopped" with scenarios {
  set_time_limit(120s)
  with_game(() => {
    start = "coach club\ntrain 1-2 clay\nenter 3e 4d! 5a\nnext 2\n"
    rest = "next\nnext\nnext\nstatus\n"
    whole = run_command("--seed 2", input: start + rest).stdout
    expect run_command("career --seed 2", input: start).exit_code == 0
    resumed = run_command("career", input: rest).stdout
    expect resumed.cut_text("== Season 1, week 3").1 is some(tail) and whole.ends_with(tail)
    expect run_command("career --seed 3") == CommandResult {
      exit_code: 1,
      stderr: "points: that career was started with another seed\n",
    }
  })
}

test "a goal is saved with the career, and so is dropping it" with scenarios {
  set_time_limit(120s)
  with_game(() => {
    expect run_command("career --seed 1", input: "goal 5a\ngoal 22a!\nnext\n").exit_code == 0
    expect run_command("career", input: "goal\ngoal none\n").stdout
      .contains("the main draw at Paris")
    expect run_command("career", input: "goal\n").stdout.ends_with("You have no goal.\n")
  })
}

test "undo works the same after a resume, and leaves the save as if nothing was typed"
    with scenarios {
  set_time_limit(120s)
  with_game(() => {
    expect run_command("career --seed 1", input: "enter 3e\n").exit_code == 0
    saved = read_file_bytes("career")
    expect run_command("career", input: "coach club\nrest 3\ntravel standard\nundo\n").stdout
      .ends_with("Undone.\nFrom now on you travel budget.\n")

    resumed = run_command("career", input: "undo\nundo\n").stdout
    expect resumed.contains("with a club coach") and resumed.ends_with("""
      Undone.
      Week 3    entering Canberra (Challenger 75, hard)
      Undone.
      Finch now has no coach.
      That returns $1,000, which leaves $3,000.

      """)
    expect read_file_bytes("career") == saved
  })
}

test "a week or a late withdrawal still can't be undone after a resume" with scenarios {
  set_time_limit(120s)
  with_game(() => {
    for input in ["enter 3e\nnext\n", "coach club\nwithdraw 3\n"] {
      expect run_command("career --seed 1", input).exit_code == 0
      saved = read_file_bytes("career")
      expect run_command("career", input: "undo\n").stdout.ends_with("There's nothing to undo.\n")
      expect read_file_bytes("career") == saved
    }
  })
}

// An earlier build saved this, after ten weeks that have every kind of order.
const earlier_save: [u8] = embed "golden/career"

test "a career that an earlier build saved still loads" with scenarios {
  set_time_limit(120s)
  with_game(() => {
    write_file("career", earlier_save)
    game = run_command("career", input: "plan\n")
    expect game.exit_code == 0 and game.stdout.contains("It's Monday of week 11.")
    expect game.stdout.contains("entering Paris (22a)")
  })
}

// An earlier build saved this in week 7, with seed 4. It had obeyed `league 9-7` and `rest 50-2` in
// week 1, and then `enter 8c` and `enter 9c 10c` with the player out until week 10.
const earlier_slips: [u8] = embed "golden/career_with_slips"

test "an earlier build's backward ranges and injured entries load as they were" with scenarios {
  set_time_limit(120s)
  with_game(() => {
    write_file("career", earlier_slips)
    game = run_command("career", input: "list 8c\nplan\nnext\n")
    expect game.exit_code == 0 and game.stdout.contains("<- you")
    expect game.stdout.count("play club league for a fee") == 39
    expect game.stdout.contains("Accepted for week 9: Curitiba")

    // They're still in the file that this build has saved.
    expect run_command("career", input: "list 9c\n").stdout.contains("<- you")
  })
}

test "an order in an earlier build's save can be undone" with scenarios {
  set_time_limit(120s)
  with_game(() => {
    write_file("career", earlier_slips)
    expect run_command("career", input: "undo\nundo\n").stdout.ends_with("""
      Undone.
      Week 9    rest at home (injured)
      Week 10   play club league for a fee
      There's nothing to undo.

      """)
    expect not run_command("career", input: "next\n").stdout.contains("Accepted for week 9")
  })
}

test "a refused command leaves the save as it was" with scenarios {
  set_time_limit(120s)
  with_game(() => {
    write_file("career", earlier_slips)
    game = run_command("career", input: "rest 12 9-7\nenter 11c 9a\n")
    expect game.stdout.ends_with("type 9-52 1-7.\nAoki will still be injured in week 9.\n")
    expect read_file_bytes("career") == earlier_slips
  })
}

test "a file that isn't a career is left alone" with scenarios {
  with_game(() => {
    expect run_command("notes", input: "next\n")
      == CommandResult { exit_code: 1, stderr: "points: that file isn't a saved career\n" }
    expect read_file("notes") == "hello"
  })
}

test "of two games on one file, the second to move stops, and overwrites nothing" with scenarios {
  set_time_limit(120s)
  with_game(() => {
    slow = start_command("career --seed 1", has_terminal: true)
    expect becomes_true(1m, () => slow.terminal_output().contains("It's Monday"))
    expect run_command("career", input: "next\n").exit_code == 0
    saved = read_file_bytes("career")
    slow.type_text("coach club\n")
    expect slow.wait_for_exit(1m) == 1
      and slow.terminal_output().contains("another game has changed")
    expect read_file_bytes("career") == saved
  })
}

test "a week that can't be saved isn't shown, and the old save survives" with scenarios {
  set_time_limit(120s)
  with_game(() => {
    expect run_command("career --seed 1").exit_code == 0
    saved = read_file_bytes("career")
    set_disk_fault(:full)
    game = run_command("career", input: "next\n")
    expect game.exit_code == 1 and not game.stdout.contains("== Season 1, week 1")
    expect read_file_bytes("career") == saved
  })
}

// Starts a game that saves to "career", and waits until it has played a week.
fn game_in_week_2() -> HostProcess {
  game = start_command("career --seed 1")
  game.type_text("next\n")
  expect becomes_true(1m, () => game.stdout().contains("It's Monday of week 2."))
  game
}

test "a save that's deleted in play is silently written again" with scenarios {
  set_time_limit(120s)
  with_game(() => {
    game = game_in_week_2()
    remove_file("career")
    game.type_text("next\nquit\n")
    expect game.wait_for_exit(1m) == 0 and game.stderr() == ""
    expect game.stdout() == run_command("undisturbed --seed 1", input: "next\nnext\n").stdout
    expect read_file_bytes("career") == read_file_bytes("undisturbed")
  })
}

test "whatever is typed, and however the game is left, a missing save comes back" with scenarios {
  set_time_limit(120s)
  with_game(() => {
    game = game_in_week_2()
    saved = read_file_bytes("career")

    // On its own, each of these verbs only shows something, or is refused.
    verbs = Verb.all.filter(verb => verb is not :next | :quit).map(verb => "{verb.name}")
    for line in verbs + ["", "nonsense", "enter 3a"] {
      remove_file("career")
      game.type_text("{line}\n")
      expect becomes_true(1m, () => read_file_bytes("career") == saved)
    }

    remove_file("career")
    if each(true, false) { game.type_text("quit\n") } else { game.close_input() }
    expect game.wait_for_exit(1m) == 0 and game.stderr() == ""
    expect read_file_bytes("career") == saved
  })
}

test "a missing save that can't be written again stops the game, and says why" with scenarios {
  set_time_limit(120s)
  with_game(() => {
    game = game_in_week_2()
    shown = game.stdout()
    remove_file("career")
    set_disk_fault(:full)
    game.type_text(each("next\n", "status\n", "quit\n"))
    expect game.wait_for_exit(1m) == 1 and game.stdout() == shown
    expect game.stderr() == "points: {io.error("career", :full)}\n"
  })
}

test "a reader that goes away ends the game quietly" with scenarios {
  with_game(() => {
    game = start_command("--seed 1")
    game.close_output()
    expect game.wait_for_exit(1m) == 141
  })
}

test "the welcome says whether the career is being saved" with scenarios {
  set_time_limit(120s)
  with_game(() => {
    expect run_command("--seed 1").stdout.contains("It isn't being saved")
    expect run_command("career --seed 1").stdout.contains("It's saved after every command.")
  })
}
