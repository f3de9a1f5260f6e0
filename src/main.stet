// ready-to-open [--json] [--now HH:MM] RULES LOG
//
// Reads the chain's rules and the morning's log, and prints the decision.
import cli
import io
import json
import system
import /ready_to_open { Decision, Entry, LogError, Rules, RulesError, Time, Verdict }
import ./report

const program = "ready-to-open"
const lost_output: u8 = 1
const bad_input: u8 = 2

// Decides whether a restaurant can open. Exits with 0 to open fully, 3 to open with a reduced menu
// and 4 to stay closed.
data Options {
  rules: cli.File,  // the chain's rules, as JSON
  log: cli.File,    // this morning's log, as JSON
  now: Time?,       // the time of the decision, as HH:MM
  as_json: Bool,    // print the decision as JSON
}

Options is cli.Cli {
  rules as "RULES", log as "LOG", now as "--now", as_json as "--json"
}

data BadInput { message: Text }

table exit_code(verdict: Verdict) -> u8 {
  :open_fully   => 0
  :reduced_menu => 3
  :stay_closed  => 4
}

// It's strict, so that a misspelled field can't silently drop a rule.
fn load<T: json.Json + Owned>(file: cli.File) -> T {
  contents = io.read(file.path()) catch e { fail BadInput { message: "{e.unquoted()}" } }
  json.decode_strict<T>(contents) catch e { fail BadInput { message: "{file}: {e}" } }
}

fn decide_from_files(options: Options) -> (Rules, Decision) {
  rules = load<Rules>(options.rules)
  log = load<List<Entry>>(options.log)
  decision = ready_to_open.decide(rules, log, options.now) catch e {
    fail match e {
      RulesError(mistake) => BadInput { message: "{options.rules}: {mistake}" }
      LogError(mistake) => BadInput { message: "{options.log}: {mistake}" }
    }
  }

  (rules, decision)
}

fn main() -> u8 {
  options = cli.read<Options>(program) catch e { return cli.report(e) }
  (rules, decision) = decide_from_files(options) catch e {
    return io.report(bad_input, "ready-to-open: {system.unquoted_line(e.message)}")
  }

  output = if options.as_json {
    json.pretty(json.encode(decision)) + "\n"
  } else {
    report.write(rules, decision)
  }

  io.write_stdout(output) catch e {
    return io.report(lost_output, "ready-to-open: the output is incomplete: {e}")
  }

  exit_code(decision.verdict)
}
