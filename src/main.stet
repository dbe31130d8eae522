// The command line. README.md describes it.
import cli
import io
import system
import ./frames { Capacity }
import ./historian
import ./layout { Layout, ServerCount, word_bytes }
import ./network { BatchSize, Delay, Settings }
import ./replay { BadName, Outcome, Replay }
import ./report
import ./workload { BadLine }

// Simulates marking a heap on the memory servers that hold it.
type Command =
  | run(Run)              // replay a workload, and report on each pause
  | historian(Historian)  // print a made-up workload, of a mine's process historian

type PageBytes = Int
  where 16 <= it <= 2_097_152 and it.is_power_of_two(),
    "has to be a power of two from 16 to 2097152"

type StripePages = Int
  where 1 <= it <= 16_384 and it.is_power_of_two(), "has to be a power of two from 1 to 16384"

data Run {
  file: cli.FileOrDash?,           // the workload, if it isn't on standard input
  servers: ServerCount = 4,        // how many memory servers there are
  page_bytes: PageBytes = 4096,    // the size of a page
  stripe_pages: StripePages = 16,  // how many pages in a row go to one server
  cache_pages: Capacity = 256,     // how many pages the main computer can hold
  max_delay: Delay = 1,            // the most rounds that a message can take
  seed: Int = 0,                   // chooses the delays
  min_batch: BatchSize = 1,        // how many links a server waits for before it sends a batch
  sweep: Bool,                     // free the pages that hold no survivor, and reuse them
  pages: Bool,                     // list each modified page, with its estimates
  survivors: Bool,                 // list the survivors
}

data Historian {
  tags: Size = 2000,  // how many instruments there are
  hours: Size = 72,   // how long it runs for
  seed: Int = 0,      // chooses the alarms and the operators' edits
}

Command is cli.Cli
Historian is cli.Cli
Run is cli.Cli { file as "FILE" }

fn Run.layout(self) -> Layout {
  page_shift = (@page_bytes / word_bytes).trailing_zeros()
  Layout {
    servers: @servers,
    page_shift,
    stripe_shift: page_shift + @stripe_pages.trailing_zeros(),
  }
}

type Mistake { line: Int, message: Text }

// Reports on each pause as it comes, and keeps none of the workload's text but the names.
fn run(options: Run, print: fn([u8]) fails io.Error) {
  settings = Settings {
    max_delay: options.max_delay,
    seed: options.seed,
    min_batch: options.min_batch,
  }

  var simulation = Replay.new(options.layout(), options.cache_pages, settings, options.sweep)
  var line_number = 0, is_paused = false
  io.reader_or_stdin(options.file?.path()).each_line(system.no_limit, line => {
    line_number += 1
    outcome = {
      step = workload.parse(line) else return
      simulation.apply(step)
    } catch e {
      fail Mistake { line: line_number, message: "{e}" }
    }

    is_paused = outcome is not none
    if outcome is some(found) { print(describe(options, simulation, found, line_number)) }
  })

  if not is_paused {
    outcome = simulation.pause()
    print(describe(options, simulation, outcome, none))
  }
}

fn describe(options: Run, simulation: Replay, outcome: Outcome, line: Int?) -> Text {
  var text = report.summary(outcome, line)
  if options.pages { text.add(report.decisions(outcome.decisions)) }
  if options.survivors {
    for name in simulation.names() {
      page: Size? = if options.sweep { simulation.first_page(name) } else { none }
      text.add(report.survivor(name, page))
    }
  }

  text
}

fn main() -> u8 {
  command = cli.read<Command>("marker") catch e { return cli.report(e) }
  io.with_stdout(print => match command {
    :run(options) => run(options, print)
    :historian(options) =>
      historian.generate(options.tags, options.hours, options.seed, steps => print(steps))
  }) catch failure {
    return match failure {
      Mistake(mistake) =>
        io.report(1, "marker: line {mistake.line}: {system.unquoted_line(mistake.message)}")
      io.Error(reason) => io.report(2, "marker: {reason}")
    }
  }

  0
}
