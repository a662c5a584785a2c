// The command: reads a part file, plans its pages, and prints the plan.
import cli
import io
import ./layout
import ./notation { score_in }
import ./obstacle
import ./obstacle_rules { is_in_the_way }
import ./reader
import ./report
import ./rules { has_layout }
import ./score_rules {
  begins_new_pages, keeps_movements_apart, layout_has_new_pages, layout_rests_before_turns,
  turns_only_after_silence, turns_only_in_silence,
}

const program = "pageturn"

// Chooses line and page breaks for an orchestral part, turning pages only in long enough rests.
// Exits with 1 if there's no such layout, and with 2 if the file can't be read or has a mistake.
data Options {
  file: cli.FileOrDash,  // the part file, or - for standard input
}

Options is cli.Cli { file as "FILE" }

table Failure | exit_code: u8 {
  no_layout   | 1
  bad_input   | 2
  output_lost | 3
}

// Prints the message on standard error, with any control characters escaped.
fn give_up(failure: Failure, message: Str) -> u8 {
  io.print_error("{program}: {message}")
  failure.exit_code
}

// A refusal quotes nothing from the file but titles, which have no control characters. They're
// printed as in a plan, where `give_up` would escape a right-to-left title's direction marks.
fn refuse(reason: Str) -> u8 {
  _ = Stderr.write("{program}: {reason}\n")
  Failure.no_layout.exit_code
}

fn main() -> u8 {
  // The plan is the search's answer.
  claim before report.describe_layout(part, found) {
    any layout.most_even(searched) returned answer { searched == part and answer == found }
  }

  // It's for the part that was read, and keeps each of these rules as the text itself gives them.
  claim before report.describe_layout(part, found) {
    any reader.read_part(text) returned written {
      score = score_in(text)
      written == part
        and turns_only_in_silence(score, found.lines)
        and (score.count_rest == :both or turns_only_after_silence(score, found.lines))
        and keeps_movements_apart(score, found.lines)
        and begins_new_pages(score, found.lines)
    }
  }

  // A refusal is for the part that was read, which has no layout, and shows what's in the way.
  claim before report.describe_obstacle(part, cause) {
    any reader.read_part(_) returned written {
      written == part and not has_layout(part) and is_in_the_way(part, cause)
    }
  }

  options = cli.read<Options>(program) catch e { return cli.report(e) }
  input = io.reader_or_stdin(options.file.path()).read_all() catch e {
    return give_up(:bad_input, "{e}")
  }

  part = reader.read_part(input) catch bad {
    at_line = if bad.line is some(line) { "line {line}: " } else { "" }
    return give_up(:bad_input, "{at_line}{bad.message}")
  }

  found = layout.most_even(part)
    else return refuse(report.describe_obstacle(part, obstacle.explain(part)))

  proof layout_rests_before_turns(score_in(input), part, found.lines)
  proof layout_has_new_pages(score_in(input), part, found.lines)
  io.with_stdout(add => add(report.describe_layout(part, found))) catch e {
    return give_up(:output_lost, "the output is incomplete: {e}")
  }

  0
}
