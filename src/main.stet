// backdrift FOLDER [OPTION]...
//
// Reads the command line, runs the job, and turns each failure into a message and an exit code.
// The rules about what the whole program may do to files are at the end.
import cli
import file_changes
import io
import system
import ./answer
import ./binomial { SlotCount, StepCount }
import ./chart { Point }
import ./contents
import ./driver
import ./finds { Finds }
import ./job { Debris, Job, Lone }
import ./ocean { Grid, Model }
import ./origins { Origins }
import ./picture
import ./trace { DrifterCount }
import ./workspace { Problem, Workspace }

// Traces drifting debris back to its likely origins. Run the same command again to resume.
//
// The map shades where the traced drifters are, and its percentages are shares of them.
// With few drifters, or a long trace, the origin may well lie outside the shaded area.
//
// You can give another --snapshots when you resume, and get the same maps. The folder remembers it,
// and a run without --snapshots uses the number that was given last, or 6 for a new job.
//
// To trace up to 100 finds in one pass, give --finds a file with a line for each:
// NAME EAST NORTH STEP YOUNGEST OLDEST
// It was found STEP steps after the starting state, having drifted for YOUNGEST to OLDEST steps.
// NAME is 1 to 32 lowercase letters, digits or hyphens, and its picture is origins-NAME.svg.
data Options {
  folder: cli.File,                 // for the snapshots, the trace and the picture, origins.svg
  east: u16?,                       // where it was found, in km from the west edge (620 by default)
  north: u16?,                      // and in km from its south edge (380 by default)
  steps: StepCount?,                // how far back to trace, in steps of six hours (360 by default)
  finds: cli.File?,                 // the finds to trace, in place of --east, --north and --steps
  snapshots: SlotCount?,            // the most to have on disk, counting the starting state
  grid: Grid = :medium,             // cells of 60, 15 or 10 km
  drifters: DrifterCount = 10_000,  // for each find; more make a smoother map
  seed: u64 = 1,                    // chooses the starting eddies and the drifters' random nudges
  verbose: Bool,                    // log each snapshot and each step
}
  where finds is none or (east is none and north is none and steps is none),
    "--finds can't be used with --east, --north or --steps",
    chart.is_sea(place(east, north)), "--east and --north aren't at sea"

Options is cli.Cli {
  folder as "FOLDER"
  east as "--east KM"
  north as "--north KM"
  finds as "--finds FILE"
  grid as "--grid"
  verbose as "-v --verbose"
}

fn place(east: u16?, north: u16?) -> Point {
  Point { x: F64(east else 620), y: F64(north else 380) }
}

// What's wrong with the file of finds.
type BadFinds { message: Text }

spec fn asks_for(options: Options, job: Job) -> Bool {
  (job.grid, job.drifters, job.seed) == (options.grid, options.drifters, options.seed)
    and match job.debris {
      :lone(lone) => options.finds is none
        and (lone.found.x, lone.found.y)
          == (F64(options.east else 620), F64(options.north else 380))
        and lone.steps == (options.steps else 360)
      :finds(listed) => options.finds is some(file) and any read_finds(path) returned parsed {
        path == file.path() and identical(parsed, listed)
      }
    }
}

fn Options.job(self) -> Job {
  claim if succeeds { asks_for(self, result) }

  debris: Debris = if @finds is some(file) {
    :finds(read_finds(file.path()))
  } else {
    :lone(Lone { found: place(@east, @north), steps: @steps else 360 })
  }

  if not debris.can_have(@drifters) {
    fail BadFinds {
      message: "with --drifters {@drifters} for each find, there are over ten million in all",
    }
  }

  Job { debris, grid: @grid, drifters: @drifters, seed: @seed }
}

fn read_finds(path: Path) -> Finds {
  file = workspace.read_input(path) catch e { fail BadFinds { message: "{e}" } }
  finds.parse(file) catch e { fail BadFinds { message: e.message() } }
}

fn options_for(job: Job, limit: SlotCount?) -> Text {
  debris = match job.debris {
    :lone(lone) => "--east {lone.found.x} --north {lone.found.y} --steps {lone.steps}"
    :finds(_) => "--finds FILE"
  }

  limit_option = if limit is some(known) { " --snapshots {known}" } else { "" }
  "{debris}{limit_option} --grid {job.grid.name} --drifters {job.drifters} --seed {job.seed}"
}

spec fn is_answer(asked: Job, maps: [Origins]) -> Bool {
  if driver.has_read_right(asked) { answer.are_right_maps(asked, maps) }
}

fn run(options: Options, asked: Job) {
  // The folder is opened for the job that was asked for, and a new one gets that job's own start.
  claim before Workspace.open(_, job, limit, _) {
    identical(job, asked) and limit == options.snapshots
  }

  claim before workspace.save_start(_, job, _, state) {
    identical(job, asked) and state.step == 0 and answer.is_right_state(asked, state)
  }

  // The pictures and the reports are drawn from the counts that an unbroken run ends with.
  claim never uses Workspace.save_picture except [save_pictures]
  claim before save_pictures(_, maps) { is_answer(asked, maps) }

  claim before io.write_stdout(text) {
    any origins.reports(maps) returned drawn { drawn.bytes == text and is_answer(asked, maps) }
  }

  claim if succeeds { save_pictures returned _ and io.write_stdout returned _ }

  model = Model(asked.grid)
  folder =
    Workspace.open(options.folder.path(), asked, options.snapshots, () => model.start(asked.seed))
  maps = driver.run(folder, model, options.verbose).maps(asked)
  save_pictures(folder, maps)
  io.write_stdout(origins.reports(maps))
}

fn save_pictures(folder: Workspace, maps: [Origins]) {
  // Each map is saved in turn, under its own name.
  claim before Workspace.save_picture(_, name, svg) {
    maps.get(Workspace.save_picture.calls.size) is some(map)
      and name == map.name
      and svg == picture.svg(map)
  }

  claim if succeeds {
    Workspace.save_picture.calls.size == maps.size and Workspace.save_picture never failed
  }

  for map in maps { folder.save_picture(map.name, picture.svg(map)) }
}

fn explain(problem: Problem) -> (u8, Text) {
  match problem {
    :not_folder => (2, "FOLDER has to name a folder, or a place where one can be made")
    :in_use => (3, "another run is using the folder")
    :not_ours => (2, "the folder isn't empty, and has no starting state")
    :other_job(job, limit) =>
      (2, "the folder has another job; to resume it, use {options_for(job, limit)}")
    :damaged_start => (1, "the starting state is damaged or from another version; use a new folder")
    :damaged_trace => (1, "the file `trace` is damaged or another job's; remove it to trace again")
    :damaged_limit => (1, "the file `limit` is damaged or another job's; give --snapshots again")
  }
}

fn main() -> u8 {
  claim before run(given, job) {
    any cli.read<Options>(_, _, _, _, _) returned options {
      identical(given, options) and asks_for(options, job)
    }
  }

  options = cli.read<Options>("backdrift") catch e { return cli.report(e) }
  run(options, options.job()) catch e {
    (exit_code, message) = match e {
      BadFinds(bad) => (2, "--finds: {bad.message}")
      Problem(problem) => explain(problem)
      io.Error(failure) => (1, "{failure}")
    }

    Log.line("backdrift: {system.unquoted_line(message)}")
    if e is Problem(:other_job(job, _)) and job.debris is :finds(listed) {
      Log.line("where FILE has these lines:")
      for find in listed { Log.line(system.unquoted_line(find.line())) }
    }

    return exit_code
  }

  0
}

// The rest of this file is the rules about files. They're about the whole program, so Stet needs
// them here. First, each operation has one rule, for the names that it may be given.
claim before io.Folder.create_new(_, name, _, _, _) { is_job_slot(name) and is_within_limit(name) }
claim before io.Folder.remove(_, name, _) { is_job_slot(name) }

claim before io.Folder.rename(_, from, to, _, _) {
  is_job_slot(from) and is_job_slot(to) and is_within_limit(to)
}

claim before io.Folder.save_new(_, name, _, _, _) { name == workspace.start_name }

claim before io.Folder.save(_, name, file, _, _) {
  name != workspace.start_name
    and if name == workspace.limit_name {
      holds_given_limit(file)
    } else {
      name == workspace.trace_name or any find: finds.Name? { name == workspace.picture_name(find) }
    }
}

claim before io.Folder.read(_, name, _) {
  name == workspace.start_name
    or name == workspace.trace_name
    or name == workspace.limit_name
    or is_job_slot(name)
}

// They're all in one folder.
claim before io.Folder.open_or_create(_) { not io.Folder.open_or_create called }

// The slot is the job's own, and not the user's. By `workspace.job_slots_spare_other_files`, the
// starting state and the limit are then never removed, moved or moved over.
spec fn is_job_slot(name: Str) -> Bool {
  any Workspace.open(_, _, _, _) returned folder { workspace.is_job_slot(name, folder.job) }
}

// The slot is within the limit that the command line gives, or else the one that the folder
// remembers. `workspace.slots_within_limit_are_few` turns that into a count of files.
spec fn is_within_limit(name: Str) -> Bool {
  any cli.read<Options>(_, _, _, _, _) returned options {
    any Workspace.open(_, _, _, _) returned folder {
      (options.snapshots else folder.remembered) is some(limit)
        and workspace.is_within_limit(name, limit)
    }
  }
}

// The remembered limit only changes to one that the command line gives.
spec fn holds_given_limit(file: [u8]) -> Bool {
  any cli.read<Options>(_, _, _, _, _) returned options {
    any Workspace.open(_, _, _, _) returned folder {
      options.snapshots is some(given) and file == contents.limit_file(folder.job, given)
    }
  }
}

// Each change is made by a function whose claims say which file it's to, and what it writes there.
claim never uses io.Folder.save_new except [workspace.save_start]
claim never uses workspace.save_start except [Workspace.open]
claim never uses file_changes.remove_temps except [Workspace.open]
claim never uses io.File.add except [Workspace.store]
claim never uses io.Folder.remove except [Workspace.discard]
claim never uses io.Folder.create_new except [Workspace.store]
claim never uses io.Folder.rename except [Workspace.move_down]

claim never uses io.Folder.save except [
  Workspace.save_trace,
  Workspace.save_limit,
  Workspace.save_picture,
]

// States and traces are only saved by the driver, which is proved to save right ones.
claim never uses Workspace.store except [driver.run]
claim never uses Workspace.save_trace except [driver.run]

// So is the limit, which it's proved to save only once the folder keeps to it.
claim never uses Workspace.save_limit except [driver.run]

// There's no other way to change the disk.
claim never uses files except [
  files.read,
  io.Folder.open_or_create,
  io.Folder.lock,
  io.Folder.save,
  io.Folder.save_new,
  io.Folder.create_new,
  io.File.add,
  io.File.close,
  io.Folder.rename,
  io.Folder.remove,
  io.Folder.sync,
  io.sync_parent,
  file_changes.remove_temps,
]
