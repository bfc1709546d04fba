// hearing-odds [--rounded] [--max-histories N] FILE
//
// Reads a study, prints the odds of each procedure with each listener, and recommends a procedure.
import cli
import cores
import io
import system
import ./odds { HistoryLimit }
import ./recommendation
import ./report { Detail }
import ./sections { Mistake }
import ./study { MissingChance, TooLarge }
import ./study_file

// The N of --max-histories, which may have any number of digits.
type MaxHistories { limit: HistoryLimit }

MaxHistories is Shown {
  fn text(self) -> Text { "{@limit}" }
}

MaxHistories is FromText {
  misfit = "has to be a whole number of at least 1"

  fn read(text: Str) -> MaxHistories? {
    if text.is_empty() or not text.bytes.all(byte => byte.is_digit()) { return none }

    // No machine can hold an Int's worth of histories, so any larger number allows just the same.
    MaxHistories { limit: try HistoryLimit.of(text.to_int() else Int.max_value()) }
  }
}

// Works out exactly how often each stepwise hearing test in FILE lands on each threshold, for each
// model listener there, and recommends the shortest test that meets the limits.
data Options {
  file: cli.FileOrDash,  // the study, or - for standard input
  rounded: Bool,         // leave out the exact fractions
  // refuse a study that has more than N histories running at once
  max_histories: MaxHistories = MaxHistories { limit: odds.default_max_histories },
}

Options is cli.Cli { file as "FILE", max_histories as "--max-histories N" }

table Exit         | code: u8 {
  recommended      | 0
  none_recommended | 1
  bad_input        | 2
  output_lost      | 3
  too_large        | 4
}

fn report_error(exit: Exit, message: Str) -> u8 {
  io.report(exit.code, "hearing-odds: {system.unquoted_line(message)}")
}

fn run(options: Options) -> u8 {
  // The report gets the study that was read, its results, and the choice made under its limits.
  claim before report.text(described, reported, chosen, _) {
    last study_file.read returned entered
      and identical(described, entered)
      and last study.Study.assess(assessed, max_histories) returned results
      and max_histories == options.max_histories.limit
      and identical(assessed, entered)
      and identical(results, reported)
      and chosen == recommendation.recommend(reported, entered.limits)
  }

  // Exit codes 0 and 1 mean what README.md says.
  claim if succeeds and result == 0 { recommendation.recommend returned some(_) }
  claim if succeeds and result == 1 { recommendation.recommend returned none }

  // Either of them means that the whole report was printed, and nothing else.
  claim if succeeds and result <= 1 {
    any report.text(_, _, _, _) returned whole { io.printed() == whole.bytes }
  }

  // A study that's refused prints no results.
  claim if fails { io.printed() == "".bytes }

  bytes = io.reader_or_stdin(options.file.path()).read_all()
  text = bytes.utf8() else fail Mistake { line: none, message: "the study isn't UTF-8 text" }
  given = study_file.read(text)
  assessments = given.assess(options.max_histories.limit)
  recommended = recommendation.recommend(assessments, given.limits)

  detail: Detail = if options.rounded { :rounded } else { :exact }
  output = report.text(given, assessments, recommended, detail)
  io.with_stdout(printer => printer(output)) catch e {
    return report_error(:output_lost, "the output is incomplete: {e.text()}")
  }

  if recommended is none { Exit.none_recommended.code } else { Exit.recommended.code }
}

// Each core holds the histories of one trial, which can take 470 MB under the default limit.
const max_cores = 6

fn main() -> u8 {
  cores.at_most(max_cores)
  options = cli.read<Options>("hearing-odds") catch e { return cli.report(e) }
  run(options) catch failure {
    message = match failure {
      io.Error(e) => "{e}"
      Mistake(mistake) => {
        if mistake.line is some(line) { "line {line}: {mistake.message}" } else { mistake.message }
      }
      MissingChance(missing) => "[procedure {missing.procedure}] can play {missing.level} dB, but "
        + "[listener {missing.listener}] has no \"hears\" line for that level"
      TooLarge(too_large) => return report_error(
        :too_large,
        "the study is too large: [procedure {too_large.procedure}] with "
          + "[listener {too_large.listener}] has more than {options.max_histories} histories "
          + "running at once, so lower the cap or raise --max-histories",
      )
    }

    report_error(:bad_input, message)
  }
}
