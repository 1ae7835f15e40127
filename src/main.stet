// The `odds` command. This is the only module that reads or writes anything.
import cli
import io
import time { Date }
import ./calendar { OutOfDates }
import ./finishes { Level }
import ./forecast
import ./outline { Mistake }
import ./plan_file
import ./report
import ./timeline
import ./trial { Trials, play_trial }

// Plays a project plan many times, and reports likely finish dates and the tasks that drive them.
data Options {
  plan: cli.FileOrDash,     // the plan file, or - for standard input
  trials: Trials = 10_000,  // how many times to play the plan
  seed: Int = 1,            // the same seed always gives the same report
  confidence: List<Level>,  // a level to report, in place of 10, 50, 80, 90 and 95
  deadlines: List<Date>,    // also give the chance of finishing by this date
  show_trial: Trials?,      // print the schedule of trial N in place of the report
}

Options is cli.Cli {
  plan as "PLAN"
  trials as "-n --trials"
  confidence as "-c --confidence PERCENT"
  deadlines as "--by DATE"
}

const usual_levels: List<Level> = [10, 50, 80, 90, 95]

const plan_refused: u8 = 1
const unreadable: u8 = 2
const output_lost: u8 = 3

// With no ports, the report can depend on nothing but the plan and the options.
fn answer(options: Options, text: Str) -> Text uses nothing {
  file = plan_file.read(text)
  if options.show_trial is some(number) {
    trial = play_trial(file.project, options.seed, number)
    return report.of_trial(file, options.seed, number, trial)
  }

  odds = forecast.run(file.project, options.seed, options.trials)
  levels = if options.confidence.is_empty() { usual_levels } else { options.confidence }
  report.of_forecast(file, odds, levels, options.deadlines.map(timeline.day_of))
}

fn complain(exit_code: u8, message: Str) -> u8 {
  io.print_error("odds: {message}")
  exit_code
}

fn main() -> u8 {
  options = cli.read<Options>("odds") catch e { return cli.report(e) }
  source = options.plan.file()?.text() else "standard input"
  contents = io.reader_or_stdin(options.plan.path()).read_all() catch e {
    return complain(unreadable, "{e.unquoted()}")
  }

  text = contents.utf8() else return complain(unreadable, "{source}: it isn't UTF-8 text")
  output = answer(options, text) catch e {
    return complain(plan_refused, match e {
      Mistake(mistake) => "{source}{mistake.line.map(line => ":{line}") else ""}: {mistake.message}"
      OutOfDates(_) => "{source}: the work can run past the year 9999"
    })
  }

  io.with_stdout(print => print(output)) catch e {
    return complain(output_lost, "the report is incomplete: {e.unquoted()}")
  }

  0
}
