// periscope [LAYOUT] [--svg FILE]
import cli
import io
import system
import ./clearance { Outcome }
import ./layout
import ./overwrite
import ./path
import ./report
import ./drawing/sheet

// Traces a beam through the mirrors of a JSON layout, and reports what they do to the image.
data Options {
  layout: cli.File?,  // the layout, or standard input if it's left out
  svg: cli.File?,     // save a drawing of the layout in three views
}

Options is cli.Cli { layout as "LAYOUT", svg as "--svg FILE" }

table Exit     | code: u8 {
  got_through  | 0
  missed       | 1
  bad_input    | 2
  write_failed | 3
  not_clear    | 4
}

data Failure { exit: Exit, message: Text }

fn read_source(file: cli.File?) -> List<u8> {
  io.reader_or_stdin(file?.path()).read_all() catch e {
    fail Failure { exit: :bad_input, message: "{e}" }
  }
}

fn save_drawing(file: cli.File, drawing: Str) {
  if overwrite.holds_layout(file.path()) {
    fail Failure { exit: :bad_input, message: "--svg would overwrite the layout" }
  }

  io.save_or_print(file.path(), add => add(drawing))
}

fn run(options: Options) -> Exit {
  source = read_source(options.layout)
  given = layout.parse(source) catch e { fail Failure { exit: :bad_input, message: e.message } }
  traced = path.follow(given.beam, given.mirrors)
  outcome = Outcome.of(traced, take given.setup)
  if options.svg is some(file) {
    save_drawing(file, sheet.draw(traced, given.mirrors, outcome)) catch io.Error(e) {
      fail Failure { exit: :write_failed, message: "{e}" }
    }
  }

  io.with_stdout(add => add(report.text(traced, outcome))) catch e {
    fail Failure { exit: :write_failed, message: "the report is incomplete: {e}" }
  }

  if traced.stop is not none { return :missed }
  if outcome is :checked(_, found) and not found.is_clear() { :not_clear } else { :got_through }
}

fn main() -> u8 {
  // The only file that's written is one that was just found not to hold a layout.
  claim before io.save_or_print(out, _) {
    out is some(saved) and last overwrite.holds_layout(saved) returned false
  }

  claim never uses files except [files.read, io.save_or_print]

  options = cli.read<Options>("periscope") catch e { return cli.report(e) }
  exit = run(options) catch failure {
    return io.report(failure.exit.code, "periscope: {system.unquoted_line(failure.message)}")
  }

  exit.code
}
