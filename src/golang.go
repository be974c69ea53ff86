// The Go side of golang.stet. stet adds its types and a main function to this package.
// This file only converts between those types and the ones in go/.
package main

import (
	"ctxplan/go/imports"
	"ctxplan/go/load"
	"ctxplan/go/survey"
)

type Module struct{ loaded *load.Module }

func InstallationAt(folder string) (string, error) {
	if !load.HasLibrary(folder) {
		return "", rejected("GOROOT isn't a Go installation")
	}
	return folder, nil
}

// These are where Go's own installer, Debian and Fedora put it.
func UsualInstallation() (string, error) {
	for _, folder := range []string{"/usr/local/go", "/usr/lib/go", "/usr/lib/golang"} {
		if load.HasLibrary(folder) {
			return folder, nil
		}
	}
	return "", rejected("can't find Go's standard library, so set GOROOT to what `go env GOROOT` prints")
}

func Tidy(original, edited string, wanted []Import) (string, error) {
	tidied, err := imports.Tidy(original, edited, each(wanted, func(i Import) imports.Import { return imports.Import(i) }))
	if err != nil {
		return "", rejected(err.Error())
	}
	return tidied, nil
}

func ModuleLoad(source Source, installation string, tags []string) (*Module, error) {
	loaded, problems := load.New(source.ModulePath, source.GoVersion, sources(source.Files), installation, tags)
	if problems != nil {
		return nil, rejected(problems...)
	}
	return &Module{loaded}, nil
}

func (m *Module) LeftOut() []string { return m.loaded.LeftOut }

func (m *Module) Survey(kind Kind, followed []int, withVariables bool) (Survey, error) {
	found, err := survey.Of(m.loaded, kind.TypeName, kind.Placeholder, followed, withVariables)
	if err != nil {
		return Survey{}, rejected(err.Error())
	}
	code := CallGraph{
		Functions: each(found.Functions, convertFunction),
		Calls:     each(found.Calls, func(call survey.Call) Call { return Call(call) }),
		Ties:      each(found.Ties, func(tie survey.Tie) Tie { return Tie(tie) }),
	}
	return Survey{Code: code, Layouts: each(found.Layouts, convertLayout)}, nil
}

func convertFunction(f survey.Function) Function {
	pins := each(f.Pins, func(pin survey.Pin) Pin {
		return Pin{Reason: PinReason(pin.Reason), Subject: pin.Subject}
	})
	return Function{
		Name: f.Name, Place: f.Place, Offset: f.Offset, Form: Form(f.Form),
		HasContext: f.HasContext, HasPlaceholder: f.HasPlaceholder, Pins: pins, NilCall: f.NilCall,
		Joined: f.Joined, Keeps: f.Keeps, Around: f.Around, StoredIn: f.StoredIn,
	}
}

func convertLayout(layout survey.Layout) Layout {
	convertEdit := func(edit survey.Edit) Edit { return Edit(edit) }
	return Layout{
		Path:        layout.Path,
		Placeholder: layout.Placeholder,
		Imports:     each(layout.Imports, func(i imports.Import) Import { return Import(i) }),
		Signatures: each(layout.Signatures, func(s survey.Signature) Signature {
			return Signature{
				Function: s.Function, Gain: each(s.Gain, convertEdit), Rename: each(s.Rename, convertEdit),
				Context: s.Context, RenamedContext: s.RenamedContext,
			}
		}),
		HookTypes: each(layout.HookTypes, func(t survey.HookType) HookType {
			return HookType{Function: t.Function, Gain: each(t.Gain, convertEdit)}
		}),
		Splits: each(layout.Splits, func(s survey.Split) Split {
			return Split{Function: s.Function, Next: s.Next, Plain: Edit(s.Plain), Gained: Edit(s.Gained)}
		}),
		Sites: each(layout.Sites, func(s survey.Site) Site {
			return Site{
				Holder: s.Holder, Callee: s.Callee, Line: s.Line, From: s.From, To: s.To,
				Before: s.Before, After: s.After, Sight: Sight(s.Sight),
				Context: Context(s.Context), Variable: convertVariable(s.Variable),
			}
		}),
	}
}

func convertVariable(v *survey.Variable) *Variable {
	if v == nil {
		return nil
	}
	return &Variable{Name: v.Name, DeclaredAt: v.DeclaredAt, Context: Context(v.Context)}
}

func (m *Module) CheckWith(changed []File) []string { return m.loaded.CheckWith(sources(changed)) }

func sources(files []File) []load.Source {
	return each(files, func(file File) load.Source { return load.Source(file) })
}

func rejected(problems ...string) error { return Rejected{Errors: problems} }

func each[A, B any](items []A, convert func(A) B) []B {
	converted := make([]B, len(items))
	for i, item := range items {
		converted[i] = convert(item)
	}
	return converted
}
