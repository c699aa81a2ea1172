// The `flies` command. It works in the current folder, where the researcher keeps crosses.txt.
import cli
import io
import json
import system
import time { Date }
import zone
import ./bench
import ./class_report
import ./commands { Logged, Overrides }
import ./journal { BenchDate, Entry, Journal, Tally }
import ./lab { Lab }
import ./refusal { Refusal }
import ./scheme { Count, Scheme }
import ./scheme_file
import ./temperature { Temperature }
import ./vial_report

// The journal is only ever replaced whole, in its turn, and by logging or undoing.
claim never uses files except [files.read, io.update]
claim never uses io.update except [change_journal]
claim never uses change_journal except [log, undo]

// Follows the fruit fly crosses that are described in ./crosses.txt, and logs them in ./vials.json.
data Options {
  date: BenchDate?,  // the day that this is about, if it isn't today
  command: Command = :today,
}

type Command =
  | today  // print the bench list, which is what happens with no command
  | classes(cross: Text?)  // show the offspring of every cross, or of one
  | start(cross: Text, StartOptions)  // log a new vial of a cross
  | flip(vial: Int, FlipOptions)  // log tipping a vial's parents into a fresh one
  | collect(vial: Int, name: Text, count: Tally)  // log the flies that you kept, even if 0
  | lose(name: Text, count: Count, LoseOptions)  // log collected flies that died or escaped
  | discard(vial: Int)  // log a vial that's been thrown out
  | undo  // take back the last thing that was logged
  | vials  // show each vial's age and yield

data StartOptions {
  at: Temperature?,  // the temperature, if it isn't the scheme's
  virgins: Count?,   // how many went in, if it isn't the scheme's number
  males: Count?,     // the same for males
}

data FlipOptions {
  at: Temperature?,  // the fresh vial's temperature, if it isn't the old one's
}

data LoseOptions {
  collected: BenchDate?,  // the day that they were collected, if they aren't the oldest
}

Options is cli.Cli { date as "--date YYYY-MM-DD", command as "COMMAND" }
StartOptions is cli.Cli { at as "--at DEGREES" }
FlipOptions is cli.Cli { at as "--at DEGREES" }
LoseOptions is cli.Cli { collected as "--collected YYYY-MM-DD" }

fn today() -> Date {
  local = zone.local(system.time_zone()) catch e { fail Refusal { message: "{e}" } }
  local.to_local(Clock.now()).date
}

fn load_scheme() -> Scheme {
  text = io.read_text("crosses.txt") catch io.Error { reason: :missing, .. } {
    fail Refusal { message: "this folder has no crosses.txt to describe your crosses" }
  }

  scheme_file.parse(text) catch mistake {
    var message = "crosses.txt:{mistake.line}: {mistake.message}"
    if not mistake.classes.is_empty() {
      message.add("\n{class_report.of_classes(mistake.classes, []).trim_end()}")
    }

    fail Refusal { message }
  }
}

// A journal that can't be read is never taken for an empty one, since the next save would erase it.
fn decode_journal(saved: [u8]?) -> Journal {
  contents = saved else return Journal {}
  json.decode_saved<Journal>(contents) catch e {
    fail Refusal { message: "vials.json is damaged: {e}" }
  }
}

fn encode_journal(changed: Journal) -> List<u8> {
  "{json.pretty(json.encode(changed))}\n".into_bytes()
}

fn replay(entries: [Entry]) -> Lab {
  claim if succeeds { result.is_from(entries) }

  Lab(entries) catch e {
    fail Refusal { message: "vials.json is damaged: {e.message}" }
  }
}

// Returns the vials as they were at the end of a day.
fn load_lab(date: Date) -> Lab {
  saved = io.read("vials.json") catch io.Error { reason: :missing, .. } { return replay([]) }
  replay(decode_journal(saved).entries).as_of(date)
}

// Every change goes through here. Other runs wait their turn, and a failure saves nothing.
fn change_journal(change: pure fn(edit Journal) -> Text fails Refusal) -> Text {
  var message = ""
  io.update("vials.json", saved => {
    var changed = decode_journal(saved)
    message = change(edit changed)
    encode_journal(changed)
  })

  message
}

fn log(backdate: Date?, command: pure fn(Scheme, Lab, Date) -> Logged fails Refusal) -> Text {
  now = today()
  date = backdate else now
  if date > now {
    fail Refusal { message: "{date} hasn't come yet, so it can't be logged" }
  }

  crosses = load_scheme()
  change_journal((edit changed) => append(edit changed, lab => command(crosses, lab, date)))
}

fn append(edit changed: Journal, command: pure fn(Lab) -> Logged fails Refusal) -> Text {
  // Logging adds one entry, leaves the others as they were, and only gives a journal that's sound.
  claim if succeeds {
    changed.entries.size == old changed.entries.size + 1
      and (old changed.entries).is_prefix_of(changed.entries)
      and journal.keeps_the_rules(changed.entries)
  }

  var vials = replay(changed.entries)
  logged = command(vials)
  vials.apply(logged.entry)
  changed.entries.push(logged.entry)
  prove vials.is_from(changed.entries)
  logged.message
}

fn undo() -> Text {
  change_journal((edit changed) => commands.undo(edit changed))
}

fn run(options: Options) -> Text {
  match options.command {
    :today => {
      date = options.date else today()
      bench.list(load_scheme(), load_lab(date), date)
    }
    :classes(cross) => commands.classes(load_scheme(), cross)
    :start(cross, given) => {
      overrides = Overrides { temperature: given.at, virgins: given.virgins, males: given.males }
      log(options.date, (scheme, lab, date) => commands.start(scheme, lab, date, cross, overrides))
    }
    :flip(vial, given) =>
      log(options.date, (scheme, lab, date) => { commands.flip(scheme, lab, date, vial, given.at) })
    :collect(vial, name, count) => log(options.date, (scheme, lab, date) => {
      commands.collect(scheme, lab, date, vial, name, count)
    })
    :lose(name, count, given) => log(options.date, (scheme, lab, date) => {
      commands.lose(scheme, lab, date, name, count, given.collected)
    })
    :discard(vial) => log(options.date, (_, _, date) => commands.discard(date, vial))
    :undo => undo()
    :vials => {
      date = options.date else today()
      vial_report.of_lab(load_scheme(), load_lab(date), date)
    }
  }
}

fn main() -> u8 {
  options = cli.read<Options>("flies") catch e { return cli.report(e) }
  output = run(options) catch e {
    match e {
      Refusal(refusal) => {
        io.print_error("flies: {refusal.message}")
        return 1
      }
      io.Error(error) => return io.report(2, "flies: {error}")
    }
  }

  io.with_stdout(add => add(output)) catch e { return io.report(3, "flies: output was lost: {e}") }
  0
}
