// The command, which reads two files and prints what the library makes of each volunteer.
import cli
import io
import json
import speakers { Refusal, Roster, Study, Volunteer }
import system

// Screens volunteers for a dialect survey.
type Command =
  | screen(study: cli.File, volunteers: cli.File)  // say which localities each can represent
  | months(study: cli.File, volunteers: cli.File)  // show the least and most time in each place
  | roster(study: cli.File, volunteers: cli.File)  // list each locality's speakers, each only once

Command is cli.Cli

// Each case holds the message for the user.
type Failure = bad_input(Text) | output_lost(Text)

fn main() -> u8 {
  command = cli.read<Command>("speakers") catch e { return cli.report(e) }
  all_accepted = run(command) catch failure {
    return match failure {
      :bad_input(message) => complain(2, message)
      :output_lost(message) => complain(3, "the output is incomplete: {message}")
    }
  }

  if all_accepted { 0 } else { 1 }
}

// Returns false if an account was refused.
fn run(command: Command) -> Bool {
  match command {
    :screen(study_file, volunteers_file) => {
      study = read_study(study_file)
      print_each(study, volunteers_file, volunteer => {
        speakers.findings_text(volunteer, speakers.screen(study, volunteer))
      })
    }
    :months(study_file, volunteers_file) => {
      study = read_study(study_file)
      print_each(study, volunteers_file, volunteer => {
        speakers.times_text(volunteer, speakers.time_by_place(study, volunteer))
      })
    }
    :roster(study_file, volunteers_file) => print_roster(read_study(study_file), volunteers_file)
  }
}

fn read(file: cli.File) -> List<u8> {
  io.read(file.path()) catch e { fail Failure.bad_input("{e}") }
}

fn read_study(file: cli.File) -> Study {
  source = read(file)
  Study.from_json(source) catch e { fail Failure.bad_input("{file.text()}: {e}") }
}

// Prints the description of each volunteer, or else why their account was refused. Returns false
// if any was.
fn print_each(study: Study, file: cli.File, describe: fn(Volunteer) -> Text) -> Bool {
  var all_accepted = true
  io.with_stdout(print => {
    all_accepted = visit_each(study, file, volunteer => print(describe(volunteer)))
  }) catch io.Error(reason) {
    fail Failure.output_lost("{reason}")
  }

  all_accepted
}

// Prints the roster of the volunteers whose accounts are accepted. Returns false if any wasn't.
fn print_roster(study: Study, file: cli.File) -> Bool {
  var roster = Roster.new(study)

  // allow(slow-guard): it only checks one volunteer's homes and languages, as `screen` does.
  all_accepted = visit_each(study, file, volunteer => roster.add(volunteer))
  io.with_stdout(print => print(speakers.roster_text(roster))) catch reason {
    fail Failure.output_lost("{reason}")
  }

  all_accepted
}

// Visits each volunteer, or else says why their account was refused. Returns false if any was.
fn visit_each<E>(study: Study, file: cli.File, visit: fn(Volunteer) fails E) -> Bool {
  source = read(file)
  var all_accepted = true
  speakers.read_each(study, source, entry => match entry {
    :accepted(volunteer) => visit(volunteer)
    :refused(refusal) => {
      all_accepted = false
      _ = complain(1, refusal_text(refusal))
    }
  }) catch json.Error(reason) {
    fail Failure.bad_input("{file.text()}: {reason}")
  }

  all_accepted
}

fn refusal_text(refusal: Refusal) -> Text {
  name = if refusal.id is some(id) { " ({id})" } else { "" }
  "volunteer {refusal.number}{name}: {refusal.problem}"
}

// Prints the message on standard error, with any control characters escaped, and returns the code.
fn complain(exit_code: u8, message: Str) -> u8 {
  io.report(exit_code, "speakers: {system.unquoted_line(message)}")
}
