// ctxplan MODULE --target NAME --out FOLDER
//
// Writes patches that pass a context down to the targets, in stages that each still compile.
import cli
import grants
import io
import settings
import ./golang { Go, Kind, Module, Rejected }
import ./planner { NoPlan, Patch }
import ./plans { StageSize }
import ./requests { BadName, Request }
import ./sources { Unusable }
import ./stages { DoesNotCompile }

// Nothing is saved until every stage has passed, and no file is ever replaced or removed.
claim before io.save_new { stages.carry_out returned _ }
claim never uses files except [files.read, io.make_folders, io.lock, io.save_new]

// Plans how to pass a context down to some functions of a Go module, and writes a patch for each
// stage. A NAME is written as store.Load or store.DB.Query, and may contain *.
data Options {
  module: cli.File,  // the folder that has go.mod
  out: cli.File,  // an empty or new folder for the patches
  target: List<Text>,  // a function or a hook that needs a context. Repeat it for more
  entry: List<Text>,  // a function that keeps its signature, and may keep a placeholder
  entry_tests: Bool,  // make every test, benchmark, fuzz test and example an entry point
  entry_context: Bool,  // have an entry point pass its own context variable, and not a placeholder
  stage_size: StageSize = 10,  // how many functions a stage may change
  context: Text = "context.Context",  // the type to pass, such as *example.com/app/scope.Scope
  placeholder: Text = "context.TODO",  // a function that takes nothing and returns that type
  ignore_match: List<Text>,  // an outside type whose methods match the module's only by chance
  tag: List<Text>,  // a build tag
} where not target.is_empty(), "give at least one --target"

Options is cli.Cli {
  module as "MODULE",
  out as "-o --out FOLDER",
  target as "-t --target NAME",
  entry as "-e --entry NAME",
  stage_size as "--stage-size N",
  context as "--context TYPE",
  placeholder as "--placeholder FUNC",
  ignore_match as "--ignore-match TYPE",
  tag as "--tag TAG"
}

table Outcome | exit_code: u8 {
  no_plan     | 1
  bad_input   | 2
  lost_output | 3
}

data Failure { outcome: Outcome, message: Text, details: List<Text> = [] }

fn bad_input(take message: Text, take details: List<Text> = []) -> Failure {
  Failure { outcome: :bad_input, message, details }
}

fn find_go() -> Text {
  if settings.path("GOROOT") is some(folder) { return Go.installation_at(grants.readable(folder)) }
  Go.usual_installation()
}

// Patches of two plans mustn't be mixed, since they're applied by listing the folder.
fn require_no_files(out: Path) {
  names = io.list_names(out) catch io.Error { reason: :missing, .. } { return }
  if not names.is_empty() { fail bad_input("the folder for the patches isn't empty") }
}

// They're saved in order, so a run that's cut short leaves only whole stages that can be applied.
fn save(patches: [Patch], out: Path) {
  if patches.is_empty() { return }
  io.make_folders(out)
  _lock = io.lock("{out}/")
  require_no_files(out)
  for patch in patches { io.save_new("{out}/{patch.name}", patch.bytes) }
}

fn make_offer(options: Options) -> planner.Offer {
  source = sources.read_module(options.module.path())
  installation = find_go()
  module = Module.load(source, installation, options.tag) catch rejected {
    fail bad_input("the module doesn't compile as it is:", rejected.errors)
  }

  kind = Kind { type_name: options.context, placeholder: options.placeholder }
  request = Request {
    targets: options.target,
    entries: options.entry,
    tests_are_entries: options.entry_tests,
    entries_pass_variables: options.entry_context,
    ignored_matches: options.ignore_match,
  }

  planner.offer(module, source, kind, request, options.stage_size)
}

fn run(options: Options) {
  offer = {
    require_no_files(options.out.path())
    make_offer(options)
  } catch e {
    fail match e {
      Failure(failure) => failure
      io.Error(error) => bad_input("{error}")
      settings.Invalid(invalid) => bad_input("{invalid}")
      Unusable(unusable) => bad_input(unusable.message)
      Rejected(rejected) => bad_input(rejected.errors.join(", "))
      BadName(:unknown(pattern)) => bad_input("no function is named {pattern}")
      BadName(:ambiguous(pattern, names)) => bad_input("{pattern} could be any of these:", names)
      NoPlan(refusal) => Failure {
        outcome: :no_plan,
        message: "there's no plan, because:",
        details: refusal.reasons,
      }
      DoesNotCompile(stage) => Failure {
        outcome: :no_plan,
        message: "there's no plan, because stage {stage.number} wouldn't compile:",
        details: stage.errors,
      }
    }
  }

  {
    save(offer.patches, options.out.path())
    io.write_stdout(offer.description)
  } catch io.Error(error) {
    fail Failure { outcome: :lost_output, message: "the output is incomplete: {error}" }
  }

  for warning in offer.warnings { complain("warning: {warning}", []) }
}

// Go continues a long error on further lines, which begin with a tab.
fn complain(message: Str, details: [Text]) {
  lines = details.flat_map(detail => detail.lines().map(line => "  {line.replace("\t", "  ")}"))
  io.print_error(planner.printable(["ctxplan: {message}"] + lines).trim_end())
}

fn main() -> u8 {
  options = cli.read<Options>("ctxplan") catch e { return cli.report(e) }
  run(options) catch failure {
    complain(failure.message, failure.details)
    return failure.outcome.exit_code
  }

  0
}
