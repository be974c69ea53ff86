// Makes small Go modules for tests, from text in which a line such as "-- a/b.go" begins each file.
import ./golang { File, Go, Module, Source }

pub fn files_of(sample: Str) -> List<File> {
  var files = List<File>()
  for line in sample.lines() {
    if line.strip_prefix("-- ") is some(path) {
      files.push(File { path, text: "" })
    } else {
      files[files.size - 1].text.add("{line}\n")
    }
  }

  files
}

pub fn source_of(sample: Str) -> Source {
  Source { module_path: "x.io/m", go_version: "1.24", files: files_of(sample) }
}

pub fn load(sample: Str) -> Module { Module.load(source_of(sample), Go.usual_installation(), []) }
