// The command line: its options, its messages and its exit codes.
import cli
import io
import printf
import system
import ./file_set
import ./findings { Entry }
import ./journal { Unfinished }
import ./obstacles
import ./patch { Patch }
import ./plan { Plan }
import ./source { Malformed }
import ./tree
import ./tree_path

// Applies a patch whole: every edit lands, or none does.
data Options {
  folder: cli.File?,  // the top of the tree, if it isn't the working folder
  command: Command,
}

type Command =
  | apply(Apply)  // apply a unified diff
  | recover       // only finish an installation that was cut short, as apply does first

data Apply {
  patch: cli.FileOrDash?,  // the patch, if it isn't on standard input
  strip: Size?,            // how many folders to drop from the start of each name, if not 1
  fuzz: Count = Count {},  // how many context lines may be ignored in an edit that has no match
  is_dry_run: Bool,        // only report where the edits would go
}

// Any whole number. One that's too large for a Size is more lines than a patch can have.
data Count { value: Size = 0 }

Count is Shown {
  fn text(self) -> Text { "{@value}" }
}

Count is FromText {
  fn read(text: Str) -> Count? { Count { value: try text.bytes.parse_size_clamped() } }
}

Options is cli.Cli { folder as "-C --folder DIR", command as "COMMAND" }

Apply is cli.Cli {
  patch as "PATCH", strip as "-p --strip N", fuzz as "-F --fuzz N", is_dry_run as "-n --dry-run"
}

table Exit   | code: u8 {
  success    | 0
  refused    | 1
  trouble    | 2
  unfinished | 3
}

claim never uses files except [
  files.read,
  io.Folder.open_to_edit,
  io.Folder.lock,
  journal.land,
  journal.recover,
]

claim never uses journal.land except [apply_patch]

fn main() -> u8 {
  options = cli.read<Options>("whole") catch e { return cli.report(e) }
  exit = run(options) catch e {
    match e {
      io.Error(error) => complain(:trouble, "{error.unquoted()}; the patch wasn't applied")
      Malformed(error) =>
        complain(:trouble, "line {error.line_number} of the patch: {error.problem.message}")
      Unfinished(cause) => complain(:unfinished, "the installation is unfinished: {advice(cause)}")
    }
  }

  exit.code
}

fn run(options: Options) -> Exit {
  // Runs take turns, and each finishes the last one's work before it reads a file to patch.
  claim before journal.recover(_, _) { io.Folder.lock(shared: false) returned _ }
  claim before apply_patch(_, _, _, _) { journal.recover returned _ }

  // A dry run lands nothing, and only gets to write if it finds an installation to finish.
  claim if options.command is :apply(Apply { is_dry_run: true, .. }) {
    journal.land never called and journal.recover(is_dry_run: false) never called
  }

  top: Path = options.folder?.path() else "."
  root = io.Folder.open_to_edit(top)
  _lock = root.lock()
  if journal.recover(root, is_dry_run: options.command is :apply(apply) and apply.is_dry_run) {
    Log.line("whole: finished an installation that was cut short")
  }

  match options.command {
    :recover => succeed([], "nothing is left to install", [])
    :apply(apply) =>
      apply_patch(root, top, io.reader_or_stdin(apply.patch?.path()).read_all(), apply)
  }
}

fn apply_patch(root: io.Folder, top: Path, take bytes: List<u8>, options: Apply) -> Exit {
  // No file changes unless the whole patch fits, and nothing stands in its way.
  claim before journal.land(_, _) {
    obstacles.check returned _
      and last plan.decide returned decided
      and decided.verdict is :apply(_)
  }

  // What's checked and installed is just what this patch makes of the files that were read.
  claim before plan.decide(sections, files, fuzz) {
    fuzz == options.fuzz.value
      and last patch.parse returned parsed
      and identical(parsed.sections, sections)
      and last tree.read_files(_, paths) returned found
      and identical(paths, patch.paths(sections))
      and identical(found, files)
  }

  claim before journal.land(_, changes) {
    last plan.decide(_, files, _) returned decided
      and decided.verdict is :apply(patched)
      and changes == file_set.changes(files, patched)
      and obstacles.check(changes: changes) returned _
  }

  // The report that's printed is the one for that decision, and a patch that fits isn't refused.
  claim before succeed(report, _, _) {
    last plan.decide returned decided and report == decided.report
  }

  claim if succeeds and result == :refused {
    last plan.decide returned decided and decided.verdict is not (:apply(_) | :already_applied)
  }

  // A real run's success means that the changes have landed, or that they were there already.
  claim if succeeds and result != :refused and not options.is_dry_run {
    journal.land returned _
      or (last plan.decide returned decided and decided.verdict == :already_applied)
  }

  // A dry run lands nothing, and only reports changes that have passed the real run's checks.
  claim if options.is_dry_run { journal.land never called }
  claim if succeeds and result != :refused and options.is_dry_run {
    last plan.decide(_, files, _) returned decided
      and (decided.verdict == :already_applied
        or (decided.verdict is :apply(patched)
          and obstacles.check(changes: file_set.changes(files, patched)) returned _))
  }

  claim never uses files except [files.read, journal.land]
  claim if succeeds and result == :refused { journal.land never called }

  text = patch.restore_endings(bytes)
  Patch { sections, omissions } = patch.parse(text, options.strip)
  files = tree.read_files(root, patch.paths(sections))
  Plan { verdict, report } = plan.decide(sections, files, options.fuzz.value)
  match verdict {
    :apply(patched) => {
      changes = file_set.changes(files, patched)
      obstacles.check(root, top, changes)
      count = changes.size.with_noun("file", "files")
      if options.is_dry_run {
        obstacles.check_may_stage(root, top)
        return succeed(report, "dry run: {count} would change", omissions)
      }

      journal.land(root, changes)
      succeed(report, "applied: {count} changed", omissions)
    }
    :already_applied => succeed(report, "already applied: no file changed", omissions)
    :no_fit => refuse(report, "the patch doesn't fit")
    :partly_applied => refuse(report, "only a part of the patch is already applied")
    :would_repeat => refuse(report, "the patch would match again after it was applied")
  }
}

fn succeed(report: [Entry], summary: Str, omissions: [Text]) -> Exit {
  for entry in report { Console.print(line_for(entry)) }
  Console.print(summary)
  for line in omissions {
    io.print_error("whole: not in the patch: {printf.replace_control_chars(line)}")
  }

  :success
}

// Pending changes are left out, so that none of them reads as having been made.
fn refuse(report: [Entry], reason: Str) -> Exit {
  for entry in report {
    if entry.finding.state() != :pending { io.print_error(line_for(entry)) }
  }

  complain(:refused, "{reason}; no file changed")
}

fn line_for(entry: Entry) -> Text {
  printf.replace_control_chars("{entry.path}: {entry.finding.describe()}")
}

fn advice(cause: Unfinished) -> Text {
  // The staged version of a renamed file may be the only one, so don't tell anyone to remove it.
  give_up = "to give up, rename {tree_path.staging_folder}, which has the files not yet installed"
  match cause {
    :disk(error) => "{error.unquoted()}; mend that, and run the command again"
    :edited(path) => "{path} has been edited; move it aside and run the command again, or {give_up}"
    :reverted(path) => "{path} has been put back as it was; {give_up}"
    :foreign => "{tree_path.staging_folder} belongs to another user; have them run whole recover"
    :damaged => "what was staged is damaged; {give_up}"
  }
}

fn complain(exit: Exit, message: Str) -> Exit {
  Log.line("whole: {system.unquoted_line(message)}")
  exit
}
