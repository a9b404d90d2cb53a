// The command that drives the library: it reads a policy and a feed, prints the day's report as
// JSON, and keeps the tracker in a folder.
import cli
import codec
import io
import json { Json }
import sha256
import system
import time { Date }
import ./feed { Feed }
import ./policy { Policy }
import ./report { Report }
import ./tracker { NotAfterLastRun, Tracker }
import ./usage { Reading }

// Prints the notices and actions that are due today for idle cloud resources.
data Options {
  feed: cli.File?,    // today's resources and attachments, and the news since the last run
  policy: cli.File?,  // thresholds, waiting periods and snooze limits (required with FEED)
  state: cli.File,    // the folder that keeps what's remembered between runs
  today: Date?,       // the day on which the notices are sent, if it isn't today in UTC
  dry_run: Bool,      // print the report, but remember nothing
  replay: Bool,       // allow a past --today, which backdates notices: for demos and simulations
  last_report: Bool,  // print the last real run's report again: give it with --state alone
}
  // The parser can't require an argument only when a flag is absent, so FEED and --policy are
  // optional to it and are required here. The first two messages are the ones that it would give,
  // so that leaving out either reads just like leaving out --state.
  where last_report or policy is not none, "--policy is needed",
    last_report or feed is not none, "too few arguments for FEED: expected 1",
    not last_report
      or (feed is none and policy is none and today is none and not dry_run and not replay),
    "--last-report goes with --state alone"

Options is cli.Cli {
  feed as "FEED", state as "--state DIR", today as "--today DATE"
}

// The last report is kept because the tracker issues each notice only once, so a caller who lost
// that report has no other way to get it.
data Saved { tracker: Tracker, last_report: Printed? = none }
data Printed { input_digest: Text, text: Text }

Saved is Json { is_saved = true }

// Saving loses nothing that the next run needs.
claim every saved: Saved { json.decode_saved<Saved>(json.encode(saved)) == saved }

type Failure = refused(Text)

fn decode<T: Json + Owned>(source: [u8]) -> T {
  json.decode_strict<T>(source, accepts_non_finite: false)
}

fn parse_policy(source: [u8]) -> Policy {
  decode<Policy>(source) catch e { fail Failure.refused("the policy is invalid: {e}") }
}

fn parse_feed(source: [u8]) -> Feed {
  decode<Feed>(source) catch e {
    var message = "the feed is invalid: {e}"
    if e.cause is not :not_json and find_id_with_bad_reading(source) is some(id) {
      message.add(" ({json.quote(id)} has an invalid usage reading)")
    }

    fail Failure.refused(message)
  }
}

// An error's own path won't do, since it cuts an id at 100 bytes, and cloud ids can be longer.
fn find_id_with_bad_reading(feed_json: [u8]) -> Text? {
  text = try feed_json.utf8()
  var fields = json.Parts.of(text.trim_prefix("\u{feff}"))
  while fields.next_member() is some((name, value)) {
    if name != "usage" { continue }
    var usage = json.Parts.of(value)
    while usage.next_member() is some((id, readings)) {
      _ = decode<List<Reading>>(readings) catch _ { return id }
    }
  }

  none
}

fn state_file(folder: Path) -> Path { "{folder}/state.json" }

fn load(folder: Path) -> Saved {
  source = io.read(state_file(folder)) catch io.Error { reason: :missing, .. } {
    return Saved { tracker: Tracker() }
  }

  json.decode_saved<Saved>(source) catch e { fail Failure.refused("the state is damaged: {e}") }
}

// Days only go forward, so a run that was saved with a mistyped year would block all later ones.
// Notice counts from the run's day, so an earlier one would cut it short.
fn choose_day(options: Options) -> Date {
  now = time.date(Clock.now())
  today = options.today else now
  if today > now and not options.dry_run {
    fail Failure.refused("{today} is in the future, which only --dry-run allows")
  }

  if today < now and not options.dry_run and not options.replay {
    fail Failure.refused(
      "{today} is in the past, so notices would be backdated. "
        + "For a demo or a simulation, add --replay"
    )
  }

  today
}

fn Saved.report_for(edit self, policy_json: [u8], feed_json: [u8], today: Date) -> Text {
  claim before Tracker.run(_, _, _, day) { day == today }

  input_digest = codec.hex(sha256.sha256(policy_json)) + codec.hex(sha256.sha256(feed_json))
  if @tracker.last_run == today
      and @last_report is some(last)
      and last.input_digest == input_digest {
    return last.text
  }

  policy = parse_policy(policy_json)
  feed = parse_feed(feed_json)
  decisions = @tracker.run(policy, feed, today) catch e {
    fail Failure.refused(match e {
      NotAfterLastRun(refusal) if refusal.last_run == today => {
        "{refusal}. To print its report again, use --last-report"
      }
      else => "{e}"
    })
  }

  text = json.pretty(json.encode(Report(decisions, policy, today))) + "\n"
  @last_report = Printed { input_digest, text }
  text
}

fn run(options: Options) {
  proved require not options.last_report

  // A notice that nobody saw never counts as given.
  claim before io.save(_, _) { io.write_stdout returned _ }
  claim before io.write_stdout(printed) {
    last Saved.report_for returned text and text.bytes == printed
  }

  // What's remembered is dated by the clock, or earlier in a replay. The day is chosen after any
  // wait for another run, which could last past midnight.
  claim before Saved.report_for(_, _, _, today) {
    options.dry_run
      or (last Clock.now returned now
        and (today == time.date(now) or (options.replay and today < time.date(now))))
  }

  claim before choose_day(_) { options.dry_run or io.lock returned _ }

  // A real run that succeeds is remembered, and a dry run isn't.
  claim if succeeds and not options.dry_run { io.save returned _ }
  claim if options.dry_run { io.save never called }
  claim never uses files except [io.read, io.make_folders, io.lock, io.save]

  policy_file = options.policy else panic("Options requires it without --last-report")
  feed_file = options.feed else panic("Options requires it without --last-report")
  policy_json = io.read(policy_file.path())
  feed_json = io.read(feed_file.path())
  folder = options.state.path()
  if not options.dry_run { io.make_folders(folder) }
  _lock: io.Lock? = if options.dry_run { none } else { io.lock("{folder}/") }

  var saved = load(folder)
  io.write_stdout(saved.report_for(policy_json, feed_json, choose_day(options)))
  if not options.dry_run { io.save(state_file(folder), json.encode(saved)) }
}

// A save replaces the whole state at once, so this needs no lock.
fn print_last_report(folder: Path) {
  claim never uses files except [io.read, io.sync]

  last = load(folder).last_report else fail Failure.refused("no report is saved")

  // The run may have died before its save was synced, and what's acted on has to be remembered.
  io.sync(folder)
  io.write_stdout(last.text)
}

fn main() -> u8 {
  options = cli.read<Options>("idle-escalation") catch e { return cli.report(e) }
  {
    if options.last_report { print_last_report(options.state.path()) } else { run(options) }
  } catch e {
    return match e {
      Failure(:refused(message)) => io.report(1, "idle-escalation: {system.unquoted_line(message)}")
      io.Error(error) => io.report(3, "idle-escalation: {error}")
    }
  }

  0
}
