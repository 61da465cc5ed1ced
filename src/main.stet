// willstart STAGE [PLACE...] [--boot] [--path FOLDERS] [--all]
//
// Reads the staged folder, surveys it in memory, and prints the report.
import cli
import io
import ./boot { Boot }
import ./report
import ./scan
import ./survey

// Predicts which scripts in a staged system folder will fail to start, without running any.
data Options {
  stage: cli.File,     // the folder that will become the system's root
  places: List<Text>,  // judge only these scripts and folders, such as /etc/init.d
  boot: Bool,          // judge what systemd starts at boot, and any places
  // the folders that env searches at boot, with colons between them
  search_path: Text = "/usr/local/sbin:/usr/local/bin:/usr/sbin:/usr/bin:/sbin:/bin",
  all: Bool,  // also show the chains of the scripts that will start
}

Options is cli.Cli {
  stage as "STAGE", places as "PLACE", search_path as "-p --path FOLDERS", all as "-a --all"
}

const no_report: u8 = 2

fn main() -> u8 {
  options = cli.read<Options>("willstart") catch e { return cli.report(e) }
  folder = options.stage.path()
  staged = scan.read_stage(folder) catch e { return io.report(no_report, "willstart: {e}") }

  var places = copy options.places, at_boot = Boot {}
  if options.boot {
    at_boot = boot.find(staged, path => scan.read_text(folder, path))
      else return io.report(no_report, "willstart: the stage has no default.target to boot from")
    places.extend(at_boot.places)
  } else if places.is_empty() {
    places = ["/"]
  }

  result = survey.take_survey(staged, places, options.search_path, at_boot)
  io.with_stdout(add => add(report.render(result, options.all))) catch e {
    return io.report(no_report, "willstart: the report is incomplete: {e}")
  }

  result.outcome().exit_code
}
