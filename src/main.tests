// These tests run the real main on a simulated machine.
import server/scenarios { CommandResult, run_command, start_command, write_file }

const box_room = "roll 400\ntrim 5\nroom box 0,0 300,200\n"

fn with_tool(scene: fn()) {
  scenarios.run(main, autostart: false, files: [("box.job", box_room)], scene)
}

test "reads a file or standard input" with scenarios {
  with_tool(() => {
    from_file = run_command("box.job")
    expect from_file.exit_code == 0 and from_file.stderr == ""
    expect from_file.stdout.contains("Order 210 cm of the 400 cm roll.")

    job = job_file.parse(box_room)
    expect from_file.stdout == report.write(job, planner.make_plan(job))
    expect run_command("", input: box_room) == from_file
    expect run_command("-", input: box_room) == from_file
    expect run_command("--help").stdout.contains("usage")
  })
}

const min_length_report: [u8] = embed "../test/min_length.out"

test "plans a file that was saved on Windows, with its min-length" with scenarios {
  with_tool(() => {
    write_file(
      "lounge.job",
      "roll 400\r\ntrim 5\r\npile down\r\nmin-length 201\r\nroom lounge 0,0 450,600\r\n",
    )
    expect run_command("lounge.job")
      == CommandResult { exit_code: 0, stdout: min_length_report.utf8_lossy() }
  })
}

test "a job that can't be read exits with 2" with scenarios {
  with_tool(() => {
    expect run_command("x")
      == CommandResult { exit_code: 2, stderr: "seams: \"x\": no such file or folder\n" }
    expect run_command("", input: "roll 400\ntrim five") == CommandResult {
      exit_code: 2,
      stderr: "seams: line 2: trim takes one whole number from 0 to 100\n",
    }

    expect run_command("", input: "roll 400\ntrim 5")
      == CommandResult { exit_code: 2, stderr: "seams: there are no rooms\n" }

    write_file("binary", [u8(0xff), 0xfe])
    expect run_command("binary")
      == CommandResult { exit_code: 2, stderr: "seams: the job isn't UTF-8 text\n" }
  })
}

test "a slanted wall exits with 2" with scenarios {
  with_tool(() => {
    job = "roll 400\ntrim 5\nroom attic 0,0 400,0 400,300 100,300\n"
    expect run_command("", input: job) == CommandResult {
      exit_code: 2,
      stderr: "seams: line 3: attic has a slanted wall from 100,300 to 0,0\n",
    }
  })
}

test "a forbidden area that meets no floor exits with 2" with scenarios {
  with_tool(() => {
    job = "roll 400\ntrim 5\nroom lounge 0,0 400,300\nforbid hearth 500,0 600,50\n"
    expect run_command("", input: job) == CommandResult {
      exit_code: 2,
      stderr: "seams: line 4: hearth isn't in or next to any room\n",
    }
  })
}

test "a pattern that can't be right exits with 2" with scenarios {
  with_tool(() => {
    for settings in [
      "roll 400\ntrim 5\npattern 40 65 half-drop",
      "pattern 391 64\nroll 400\ntrim 5",
    ] {
      refusal = run_command("", input: "{settings}\nroom box 0,0 300,300\n")
      expect refusal.exit_code == 2 and refusal.stdout == "" and refusal.stderr.contains("pattern")
    }
  })
}

test "precut with a value, or given twice, exits with 2" with scenarios {
  with_tool(() => {
    expect run_command("", input: "roll 400\ntrim 5\nprecut 500\nroom box 0,0 300,200\n")
      == CommandResult { exit_code: 2, stderr: "seams: line 3: precut takes nothing after it\n" }
    expect run_command("", input: "precut\nroll 400\ntrim 5\nprecut\nroom box 0,0 300,200\n")
      == CommandResult { exit_code: 2, stderr: "seams: line 4: precut is given twice\n" }
  })
}

test "a doorway that stops just short of a room exits with 2" with scenarios {
  with_tool(() => {
    job = """
      roll 400
      trim 5
      pattern 39 64
      pile down
      room lounge 0,0 300,300
      room study 0,310 300,600
      doorway study-door 100,300 180,309
      """
    expect run_command("", input: job) == CommandResult {
      exit_code: 2,
      stderr: "seams: line 7: study-door stops short of a room, by 1 cm\n",
    }
  })
}

test "a doorway may lead outside, or run alongside a third room" with scenarios {
  with_tool(() => {
    house = """
      roll 400
      trim 5
      pile down
      room front 0,0 250,200
      room back 0,210 250,400
      room store 260,0 380,400
      doorway inner 170,200 250,210
      doorway outer 50,400 130,410
      """
    expect run_command("", input: "{house}\nroom porch 0,431 380,520").stdout
      .contains("Order 519 cm")
    expect run_command("", input: "{house}\nroom porch 0,430 380,520") == CommandResult {
      exit_code: 2,
      stderr: "seams: line 8: outer stops short of a room, by 20 cm\n",
    }
  })
}

test "a job with no plan exits with 1, and prints no order" with scenarios {
  with_tool(() => {
    job = "roll 400\ntrim 5\nroom a 0,0 700,700\nforbid rug 100,100 500,500"
    expect run_command("", input: job) == CommandResult {
      exit_code: 1,
      stderr: "seams: found no way to keep the seams out of: rug\n",
    }
  })
}

test "a job that has a plan only with another pile direction exits with 1" with scenarios {
  with_tool(() => {
    job = "roll 400\ntrim 5\npile down\nroom lounge 0,0 700,700\nforbid bay 100,0 600,100\n"
    expect run_command("", input: job) == CommandResult {
      exit_code: 1,
      stderr: "seams: found no way to keep the seams out of: bay\n",
    }
  })
}

test "a pillar that no seam can reach is refused, even if seams cost nothing" with scenarios {
  with_tool(() => {
    job = """
      roll 400
      trim 5
      seam-cost 0
      room a 0,0 360,200
      room b 0,230 360,500
      room c 0,200 100,230
      room d 130,200 360,230
      forbid stove 50,150 180,280
      """
    expect run_command("", input: job) == CommandResult {
      exit_code: 1,
      stderr: "seams: found no way to keep the seams out of: stove\n",
    }
  })
}

test "a reader that goes away ends the tool with 141" with scenarios {
  with_tool(() => {
    process = start_command("box.job")
    process.close_output()
    expect process.wait_for_exit(1m) == 141
  })
}
