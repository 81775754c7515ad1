// seams [JOB]
//
// Reads a job, and prints its seam plan, its cuts and the length to order.
import cli
import io
import system
import ./job_file
import ./planner
import ./report

// Plans the seams and cuts for carpeting adjoining rooms from one roll.
data Options {
  job: cli.FileOrDash?,  // the job's file, or else standard input
}

Options is cli.Cli { job as "JOB" }

table Exit    | code: u8 {
  no_plan     | 1
  bad_input   | 2
  output_lost | 3
}

fn stop(exit: Exit, message: Str) -> u8 {
  io.report(exit.code, "seams: {system.unquoted_line(message)}")
}

fn main() -> u8 {
  options = cli.read<Options>("seams") catch e { return cli.report(e) }
  input = io.reader_or_stdin(options.job?.path()).read_all() catch e {
    return stop(:bad_input, "{e}")
  }

  text = input.utf8() else return stop(:bad_input, "the job isn't UTF-8 text")
  job = job_file.parse(text) catch e {
    place = if e.line is some(line) { "line {line}: " } else { "" }
    return stop(:bad_input, "{place}{e.message}")
  }

  plan = planner.make_plan(job) catch e {
    return stop(:no_plan, "found no way to keep the seams out of: {e.names.join(", ")}")
  }

  io.with_stdout(add => add(report.write(job, plan))) catch e {
    return stop(:output_lost, "the output is incomplete: {e}")
  }

  0
}
