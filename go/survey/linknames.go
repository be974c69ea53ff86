package survey

import (
	"net/url"
	"strings"

	"ctxplan/go/load"
)

// linkedSymbols returns both ends of each //go:linkname, which may be anywhere in a file. A method is
// written without the linker's (*T).
func linkedSymbols(module *load.Module) map[string]bool {
	isLinked := map[string]bool{}
	for _, p := range module.Packages {
		for _, file := range p.Files {
			for _, group := range file.Syntax.Comments {
				for _, comment := range group.List {
					words := strings.Fields(comment.Text)
					if len(words) < 2 || words[0] != "//go:linkname" {
						continue
					}
					isLinked[symbolOf(file, p.Path+"."+words[1])] = true
					if len(words) > 2 {
						remote, _ := url.PathUnescape(words[2]) // If that fails, it names no Go function.
						isLinked[pointerMarks.Replace(remote)] = true
					}
				}
			}
		}
	}
	return isLinked
}

var pointerMarks = strings.NewReplacer("(*", "", ")", "")

// symbolOf takes a full name that file declares. To the linker, a program's path is always main.
func symbolOf(file *load.File, name string) string {
	if file.Syntax.Name.Name == "main" {
		return "main" + strings.TrimPrefix(name, file.Package.Path)
	}
	return name
}
