import system { FakeDisk }

fn disk() -> FakeDisk {
  var disk = FakeDisk.new()
  disk.files["m/go.mod"] = copy "// module old\nmodule \"x.io/m\" // why\n\ngo 1.21.3\n".bytes
  names = [
    "a.go", "a.txt", "b/b_test.go", "b.go/c.go", "vendor/y.io/z/z.go", "_old.go", ".git/g.go",
    "_old/o.go", "b/testdata/t.go", "tool/go.mod", "tool/tool.go",
  ]
  for name in names { disk.files["m/{name}"] = copy "\u{feff}package m\r\n".bytes }
  disk
}

with Fs, Disk, FileInfo, FileControl = disk()

test "a module's files are read exactly, apart from those that Go passes over" {
  source = read_module("m")
  expect source.module_path == "x.io/m" and source.go_version == "1.21.3"
  expect source.files.map(file => file.path).sorted()
    == ["a.go", "b.go/c.go", "b/b_test.go", "vendor/y.io/z/z.go"]
  expect source.files.all(file => file.text == "\u{feff}package m\r\n")
}

test "a folder that isn't a usable module is refused" {
  expect read_module("m/b") fails io.Error { reason: :missing, .. }
  expect read_module("m/tool") fails Unusable { message: "go.mod has no module line" }
  Fs.files["m/a.go"] = [0xff]
  expect read_module("m") fails Unusable { message: "a.go isn't UTF-8" }
}
