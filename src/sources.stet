// Reads a module's Go files from its folder.
import io
import ./golang { File, Source }

pub data Unusable { message: Text }

// The go command passes over these names too.
fn is_skipped(path: Str) -> Bool {
  name = path.cut_last('/').1 else path
  name.starts_with(".") or name.starts_with("_") or name == "testdata"
}

// Returns the value of a line in go.mod, such as "go 1.24".
fn directive(go_mod: Str, keyword: Str) -> Text? {
  for line in go_mod.lines() {
    if line.cut_text("//").0.words().list() is [first, value] and first == keyword {
      return "{value.trim_chars(quotes)}"
    }
  }

  none
}

const quotes = ascii_set("\"`")

fn is_another_module(root: Path, below: Str) -> Bool {
  go_mod = root.inside("{below}/go.mod") else panic("a walk stays inside its folder")
  io.exists(go_mod)
}

fn read_file(entry: io.WalkEntry) -> File {
  if entry.stat.kind != :file {
    fail Unusable { message: "{entry.name} isn't an ordinary file, so a patch couldn't change it" }
  }

  text = io.read(entry.path).into_text() else fail Unusable { message: "{entry.name} isn't UTF-8" }
  File { path: entry.name, text }
}

pub fn read_module(root: Path) -> Source {
  go_mod = io.read_text("{root}/go.mod")
  module_path = directive(go_mod, "module")
    else fail Unusable { message: "go.mod has no module line" }

  var files = List<File>()
  for entry in io.walk(
    root,
    below => not is_skipped(below) and not is_another_module(root, below),
  ) {
    if entry.name.ends_with(".go") and entry.stat.kind != :folder and not is_skipped(entry.name) {
      files.push(read_file(entry))
    }
  }

  // This default is the go command's.
  Source { module_path, go_version: directive(go_mod, "go") else "1.16", files }
}
