// The command that drives the library: it reads a policy and a feed, prints the day's report as
// JSON, and keeps the tracker in a folder.
import cli
import io
import json { Json }
import system
import time { Date }
import ./feed { Feed }
import ./policy { Policy }
import ./report { Report }
import ./tracker { Tracker }

// Prints the notices and actions that are due today for idle cloud resources.
data Options {
  feed: cli.File,    // today's resources and attachments, and the news since the last run
  policy: cli.File,  // thresholds, waiting periods and snooze limits
  state: cli.File,   // the folder that keeps what's remembered between runs
  today: Date?,      // the day on which the notices are sent, if it isn't today in UTC
  dry_run: Bool,     // print the report, but remember nothing
}

Options is cli.Cli {
  feed as "FEED", state as "--state DIR", today as "--today DATE"
}

data Saved { tracker: Tracker }

Saved is Json { is_saved = true }

type Failure = refused(Text)

fn parse<T: Json + Owned>(what: Str, source: [u8]) -> T {
  json.decode_strict<T>(source, accepts_non_finite: false) catch e {
    fail Failure.refused("the {what} is invalid: {e}")
  }
}

fn load(file: Path) -> Saved {
  source = io.read(file) catch io.Error { reason: :missing, .. } {
    return Saved { tracker: Tracker() }
  }

  json.decode_saved<Saved>(source) catch e { fail Failure.refused("the state is damaged: {e}") }
}

// Days only go forward, so a run that was saved with a mistyped year would block all later ones.
fn choose_day(options: Options) -> Date {
  now = time.date(Clock.now())
  today = options.today else now
  if today > now and not options.dry_run {
    fail Failure.refused("{today} is in the future, which only --dry-run allows")
  }

  today
}

fn run(options: Options) {
  policy = parse<Policy>("policy", io.read(options.policy.path()))
  feed = parse<Feed>("feed", io.read(options.feed.path()))
  folder = options.state.path()
  if not options.dry_run { io.make_folders(folder) }
  _lock: io.Lock? = if options.dry_run { none } else { io.lock("{folder}/") }

  today = choose_day(options)
  var saved = load("{folder}/state.json")
  decisions = saved.tracker.run(policy, feed, today) catch e { fail Failure.refused("{e}") }

  // Printing comes first, so that a notice that nobody saw never counts as given.
  io.write_stdout(json.pretty(json.encode(Report(decisions, policy, today))) + "\n")
  if not options.dry_run { io.save("{folder}/state.json", json.encode(saved)) }
}

fn main() -> u8 {
  options = cli.read<Options>("idle-escalation") catch e { return cli.report(e) }
  run(options) catch e {
    return match e {
      Failure(:refused(message)) => io.report(1, "idle-escalation: {system.unquoted_line(message)}")
      io.Error(error) => io.report(3, "idle-escalation: {error}")
    }
  }

  0
}
