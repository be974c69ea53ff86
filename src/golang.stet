// Parses and type-checks Go. golang.go answers the port, using the packages in go/.
import grants
import ./callgraph { CallGraph }
import ./layout { Import, Layout }

// The path is relative to the module's root, with slashes.
pub data File { path: Text, text: Text }

pub data Source { module_path: Text, go_version: Text, files: List<File> }

// The context type and the function that makes a placeholder, each with its import path.
pub data Kind { type_name: Text = "context.Context", placeholder: Text = "context.TODO" }

pub data Survey { code: CallGraph, layouts: List<Layout> }

pub data Rejected { errors: List<Text> }

// A module's files as they stand, with the types of its packages.
pub foreign type Module

pub port Go {
  // These return the root of a Go installation, which has the standard library's source.
  installation_at(folder: grants.Readable) -> Text fails Rejected
  usual_installation() -> Text fails Rejected

  // Gives `edited` each of the imports if and only if it uses it, and formats it if `original` was
  // formatted. Fails if it doesn't parse.
  tidy(original: Str, edited: Str, imports: [Import]) -> Text fails Rejected

  // Fails unless the module and its tests pass type checking.
  Module.load(source: Source, installation: Str, tags: [Text]) -> Module fails Rejected

  // The files that aren't part of the build, such as those for other systems.
  Module.left_out(self) -> List<Text>

  // Fails if the kind names something that isn't there, or doesn't suit. Only the hooks whose heads
  // are in `followed` get ties and calls. A function's position doesn't depend on that. Sites
  // only get variables if they're asked for, since that takes time, and nothing else depends on it.
  Module.survey(edit self, kind: Kind, followed: [Size], with_variables: Bool) -> Survey
    fails Rejected

  // Replaces some files, and returns the errors that the whole module then has.
  Module.check_with(edit self, changed: [File]) -> List<Text>
}
