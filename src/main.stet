// Moves a fleet of devices to a new parameter layout, through their gateway. See README.md.
import cli
import client
import io
import settings
import tasks
import web
import ./allowance { Allowance, WritesPerSecond }
import ./gateway { Gateway }
import ./http_gateway { HttpGateway }
import ./job { Job, Result }
import ./layout { Layout }
import ./migration { Migration }
import ./originals { Originals }
import ./pacing { Pace, Pacing }
import ./push
import ./summary
import ./undo

// Nothing gets around the claims of `push` and `undo` to write a page, or to change a saved
// original or a backup.
claim never uses Gateway.write_page except [push.push, undo.undo]
claim never uses Originals.save except [push.push]
claim never uses Originals.keep_as_backup except [push.push, Originals.cancel_undo]
claim never uses Originals.remove except [push.push]
claim never uses Originals.begin_undo except [undo.undo]
claim never uses Originals.begin_undo_from_backup except [undo.undo]
claim never uses Originals.cancel_undo except [undo.undo]
claim never uses Originals.set_aside except [undo.undo]

claim never uses files except [
  files.read,
  Originals.open,
  Originals.save,
  Originals.keep_as_backup,
  Originals.remove,
  Originals.begin_undo,
  Originals.begin_undo_from_backup,
  Originals.cancel_undo,
  Originals.set_aside,
]

// Each page write has a turn of its own from the pacing, which lasts until the write has ended.
claim never uses network except [http_gateway.get_image, http_gateway.put_page]

claim before http_gateway.put_page(_, _, _, _) inside pacing.write {
  Pace.try_start returned :allowed
    and http_gateway.put_page never called
    and Pace.finish never called
    and Pace.give_up never called
}

// There's no count but the pacing's, and a write ends its own turn or gives it up, once.
claim never uses Allowance.new except [Pace.new]
claim never uses Allowance.finish except [Pace.finish, Allowance.clear]
claim never uses Allowance.give_up except [Pace.give_up]
claim never uses Allowance.clear except [Pace.clear]

// It ends its turn unless the gateway may still be holding it.
claim before Pace.finish(_) inside pacing.write {
  Pace.finish never called
    and Pace.give_up never called
    and any http_gateway.put_page(_, _, _, _) returned answer { not is_unanswered(answer) }
}

claim before Pace.give_up(_) inside pacing.write {
  Pace.finish never called
    and Pace.give_up never called
    and any http_gateway.put_page(_, _, _, _) returned answer { is_unanswered(answer) }
}

spec fn is_unanswered(answer: web.SendResult) -> Bool {
  answer.status() is none and answer is not :not_sent(_) | :invalid(_)
}

// A turn that was given up is only ended by an answer to a call that was made after that.
claim before Pace.given_up_count(_) inside pacing.call {
  http_gateway.get_image never called and http_gateway.put_page never called
}

claim before Pace.clear(_, count) inside pacing.call {
  Pace.given_up_count returned count
    and ((any http_gateway.get_image(_, _) returned answer { answer.status() is not none })
      or any http_gateway.put_page(_, _, _, _) returned answer { answer.status() is not none })
}

// Converts each device's image to a new layout, and sends the pages that changed.
data Options {
  gateway: cli.Setting,       // the gateway's address
  rate: WritesPerSecond,      // how many page writes the gateway accepts per second
  from: cli.File,             // the layout that the devices have
  to: cli.File,               // the layout to move them to
  state: cli.File,            // the folder that keeps each device's original image and backup
  parallel: DeviceCount = 8,  // how many devices to work on at once
  undo: Bool,                 // undo the push that had this --from and --to
  force: Bool,                // undo one device even if it isn't as that push left it
  verify: Bool,               // read the image back, and send wrong pages again
  devices: Devices,
}
  where undo or not force, "--force needs --undo",
    devices.size == 1 or not force, "--force needs exactly one device"

Options is cli.Cli {
  gateway as "--gateway URL",
  from as "--from LAYOUT",
  to as "--to LAYOUT",
  state as "--state FOLDER",
  devices as "DEVICE"
}

fn Options.job(self) -> Job {
  Job { action: if @undo { :undo(@force) } else { :push }, verify: @verify }
}

type DeviceCount = Int where it >= 1

// An id is used in a URL and as a file's name, and some disks ignore case.
type Devices = List<Text>
  where not it.is_empty(), "name at least one",
    it.all(id => is_device_id(id)), "must be a letter or digit, then those or ._:-",
    Set.of(it.map(id => id.lower_ascii())).size == it.size, "one is named twice"

fn is_device_id(id: Str) -> Bool {
  id.bytes.first() is some(first)
    and (first.is_letter() or first.is_digit())
    and id.bytes.all(byte => byte.is_letter() or byte.is_digit() or "._:-".has(byte))
}

// The run stopped before it called the gateway.
type CannotStart { message: LogLine }

fn read_layout(path: Path) -> Layout {
  source = io.read(path) catch e { fail CannotStart { message: "{e}" } }
  Layout.parse(source) catch e { fail CannotStart { message: "{path}: {e}" } }
}

fn open_folder(path: Path) -> Originals {
  Originals.open(path) catch e {
    fail CannotStart {
      message: match e.reason {
        :busy => "another run is using the --state folder"
        :missing => "the --state folder {path} is missing; make it only for a gateway's first push"
        else => "{e}"
      },
    }
  }
}

// If the gateway ignores case, a device that's named another way would miss its saved original, and
// be converted twice. If the disk does, it could take another device's.
fn check_spelling(devices: Devices, originals: Originals) {
  by_lowercase = Map.of(devices, id => (id.lower_ascii(), copy id))
  unfinished = originals.devices() catch e { fail CannotStart { message: "{e}" } }
  for saved in unfinished {
    if by_lowercase.get(saved.lower_ascii()) is some(id) and not unfinished.has(id) {
      fail CannotStart {
        message: "device {id} has an unfinished push or undo as {saved}; finish it by that name",
      }
    }
  }
}

fn run(options: Options) -> u8 {
  // All devices share one count. Its first pause begins once no other run has the folder.
  claim Pace.new.calls.size <= 1
  claim before Pace.new(rate) { rate == options.rate and Originals.open returned _ }

  claim if options.undo { push.push never called } else { undo.undo never called }
  claim before push.push(_, _, _, verify) { verify == options.verify }
  claim before undo.undo(_, _, _, verify, force) {
    verify == options.verify and force == options.force and (not force or options.devices.size == 1)
  }

  url = settings.parse_url(options.gateway.setting())
    else fail CannotStart { message: "--gateway must be an http or https URL" }
  site = web.site(url) catch e { fail CannotStart { message: "--gateway: {e}" } }
  from = read_layout(options.from.path())
  to = read_layout(options.to.path())
  migration = Migration(from, to) catch e { fail CannotStart { message: "{e}" } }
  originals = open_folder(options.state.path())
  check_spelling(options.devices, originals)

  with Http = client.new_pool(quiet: true), Pacing = Pace.new(options.rate) {
    with Gateway = HttpGateway.new(site, migration.from.image_size) {
      run_all(options.job(), options.devices, options.parallel, migration, originals)
    }
  }
}

// Prints each device's line as it finishes, and returns the exit code. It goes on if a line is
// lost, since stopping would leave other devices half converted.
fn run_all(
  job: Job,
  devices: [Text],
  parallel: DeviceCount,
  migration: Migration,
  originals: Originals,
) -> u8 {
  reports = tasks.map(devices, max_tasks: parallel, device => {
    // A device's line is made from how its own push or undo ended.
    claim before summary.device_line(id, reported) {
      id == device and match reported {
        :pushed(outcome) => push.push(device) returned outcome
        :undone(outcome) => undo.undo(device) returned outcome
        :failed(_) => push.push(device) failed or undo.undo(device) failed
      }
    }

    result = job.carry_out(device, migration, originals)
    is_printed = print_line(summary.device_line(device, result))
    Report { result, is_printed }
  })

  results = reports.map(report => report.result)
  if not print_line(summary.total_line(job.action, results))
      or not reports.all(report => report.is_printed) {
    return io.report(3, "layout-push: some of the summary couldn't be written")
  }

  if results.any(result => result is :failed(_)) { 1 } else { 0 }
}

data Report { result: Result, is_printed: Bool }

fn print_line(line: Str) -> Bool {
  io.write_stdout("{line}\n") catch _ { return false }
  true
}

fn main() -> u8 {
  options = cli.read<Options>("layout-push") catch e { return cli.report(e) }
  run(options) catch e { io.report(2, "layout-push: {e.message}") }
}
