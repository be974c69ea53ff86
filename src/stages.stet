// Carries out a plan in memory, and type-checks the module after each stage.
import diff
import system
import ./golang { File, Module, Rejected }
import ./layout { Layout }
import ./plans { Plan }
import ./rewrite

// A stage that has passed type checking. Only this module can make one.
pub type Stage { pub readonly paths: List<Text>, pub readonly diff: List<u8> }

// Stages are numbered from 1.
pub data DoesNotCompile { number: Size, errors: List<Text> }

// For each stage, the positions of the layouts whose files it may change.
fn files_by_stage(plan: Plan, layouts: [Layout]) -> List<Set<Size>> {
  var touched = List.filled(plan.stages.size, Set<Size>())
  for at, layout in layouts {
    functions = layout.signatures.map(signature => signature.function)
      + layout.hook_types.map(written => written.function)
      + layout.splits.map(split => split.function)
      + layout.sites.filter_map(site => site.callee)
    for function in functions {
      if plan.stage_changing(function) is some(stage) { _ = touched[stage].add(at) }
    }
  }

  touched
}

// Quotes a name as git does, if it has a character that would end it or be misread.
fn header_name(name: Str) -> Text {
  if name.bytes.all(byte => byte > ' ' and byte is not '"' | '\\' | 127) { return name }
  var quoted = "\""
  for char in name.chars {
    if Int(char) < 32 or char is '"' | '\\' | '\u{7f}' {
      quoted.add("\\{Int(char).to_radix(8, 3)}")
    } else {
      quoted.push_char(char)
    }
  }

  quoted + "\""
}

fn file_diff(before: Str, after: File) -> List<u8> {
  from = header_name("a/{after.path}")
  to = header_name("b/{after.path}")
  header = system.raw_name_bytes("diff --git {from} {to}\n--- {from}\n+++ {to}\n")
  concat([header, diff.unified(before, after.text, 3)])
}

fn text_at(texts: Map<Text, Text>, path: Str) -> Str {
  texts.get(path) else panic("only the module's files are surveyed")
}

fn checked(edit module: Module, number: Size, texts: Map<Text, Text>, changed: [File]) -> Stage {
  claim if succeeds {
    last Module.check_with(changed: files) returned errors
      and files == changed
      and errors.is_empty()
  }

  errors = module.check_with(changed)
  if not errors.is_empty() { fail DoesNotCompile { number, errors } }
  Stage {
    paths: changed.map(file => file.path),
    diff: changed.flat_map(file => file_diff(text_at(texts, file.path), file)),
  }
}

// `module` has to hold `files`. If this succeeds, it holds what the last stage leaves.
pub fn carry_out(edit module: Module, files: [File], layouts: [Layout], plan: Plan) -> List<Stage> {
  claim if succeeds {
    result.size == plan.stages.size and checked.calls.size == result.size
  }

  claim if succeeds {
    every Module.check_with returned errors { errors.is_empty() }
  }

  originals = Map.of(files, file => (file.path, file.text))
  var texts = copy originals, stages = List<Stage>()
  for at, touched in files_by_stage(plan, layouts) {
    number = at + 1
    var changed = List<File>()
    for position in touched {
      path = layouts[position].path
      text = rewrite.text_after(
        plan,
        layouts[position],
        text_at(originals, path),
        number,
      ) catch Rejected(rejected) {
        fail DoesNotCompile { number, errors: rejected.errors }
      }

      if text != text_at(texts, path) { changed.push(File { path, text }) }
    }

    stages.push(checked(edit module, number, texts, changed))
    for file in take changed { texts[file.path] = file.text }
  }

  stages
}
