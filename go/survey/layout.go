package survey

import (
	"go/ast"
	"go/token"
	"go/types"
	"maps"
	"slices"
	"strings"

	"ctxplan/go/imports"
)

// These records are explained in src/layout.stet.

type Edit struct {
	From, To int
	Text     string
}

type Signature struct {
	Function                int
	Gain, Rename            []Edit
	Context, RenamedContext string
}

type HookType struct {
	Function int
	Gain     []Edit
}

type Site struct {
	Holder        int
	Callee        *int
	Line          int
	From, To      int
	Before, After string
	Sight         string
	Context       Context
	Variable      *Variable
}

type Layout struct {
	Path, Placeholder string
	Imports           []imports.Import
	Signatures        []Signature
	HookTypes         []HookType
	Splits            []Split
	Sites             []Site
}

func (s *fileSurveyor) offset(pos token.Pos) int { return int(pos - s.file.Syntax.FileStart) }

func (s *fileSurveyor) insert(pos token.Pos, text string) Edit {
	return Edit{s.offset(pos), s.offset(pos), text}
}

// layOut finishes the file's layout, once its sites have been found.
func (s *fileSurveyor) layOut() Layout {
	typesAt := slices.Collect(maps.Values(s.conversions))
	hooks := slices.DeleteFunc(slices.Clone(s.ownHooks), func(h *function) bool { return h.syntax == nil || !h.mayGain() })
	for _, f := range slices.Concat(s.own, hooks) {
		typesAt = append(typesAt, f.syntax.Params.Opening)
	}
	shared := slices.DeleteFunc(s.sharedTypes, func(t sharedType) bool { return !slices.ContainsFunc(t.hooks, (*function).mayGain) })
	for _, t := range shared {
		typesAt = append(typesAt, funcTypeIn(t.syntax).Params.Opening)
	}
	typeName := s.qualified(s.kind.name, typesAt)
	if s.kind.isPointer {
		typeName = "*" + typeName
	}
	for at := range s.conversions {
		s.layout.Sites[at].Before, s.layout.Sites[at].After = typeName+"(", ")"
	}
	s.layout.Path = s.file.Path
	s.layout.Placeholder = s.qualified(s.kind.placeholder, s.newArguments) + "()"

	// Replacing placeholders may leave one of these unused.
	for _, existing := range s.importsOf(s.kind.placeholder.Pkg()) {
		s.noteImport(existing.Name(), existing.Imported())
	}
	for _, f := range s.own {
		signature := Signature{Function: f.id, Context: f.spareName, RenamedContext: f.spareName}
		if f.carrier == nil {
			signature.Gain = s.gain(f, typeName)
		} else {
			signature.Context = f.carrier.expression(f.carrier.variable.Name())
			signature.RenamedContext = f.carrier.expression(f.spareName)
			signature.Rename = s.rename(f)
		}
		s.layout.Signatures = append(s.layout.Signatures, signature)
	}
	for _, h := range hooks {
		s.layout.HookTypes = append(s.layout.HookTypes, HookType{h.joined.callee.id, s.gainOfType(h.syntax, typeName)})
	}
	for _, t := range shared {
		s.layout.Splits = append(s.layout.Splits, s.splits(t, typeName)...)
	}
	return s.layout
}

// gain returns the edits that give f a context as its first parameter.
func (s *fileSurveyor) gain(f *function, typeName string) []Edit {
	params := f.syntax.Params
	param := f.spareName + " " + typeName
	if len(params.List) == 0 {
		before, after := s.separatorsAlone(params.Opening, params.Closing)
		return []Edit{s.insert(params.Opening+1, before+param+after)}
	}
	var blanks []Edit
	if _, isAbstract := f.node.(*ast.FuncType); isAbstract && params.List[0].Names == nil {
		param = typeName
	} else {
		blanks = s.nameParams(params, nil, "")
	}
	before, after := s.separators(params.Opening, params.List[0].Pos())
	return append([]Edit{s.insert(params.Opening+1, before+param+after)}, blanks...)
}

// gainOfType is like gain, for a hook's function type. The parameter is only named if the others are.
func (s *fileSurveyor) gainOfType(syntax *ast.FuncType, typeName string) []Edit {
	if params := syntax.Params; len(params.List) == 0 {
		before, after := s.separatorsAlone(params.Opening, params.Closing)
		return []Edit{s.insert(params.Opening+1, before+typeName+after)}
	}
	abstract := &function{node: syntax, syntax: syntax}
	s.chooseSpareName(abstract)
	return s.gain(abstract, typeName)
}

// nameParams names a list's parameters if they have no names, since Go wants all named or none. They
// become _, apart from chosen.
func (s *fileSurveyor) nameParams(list *ast.FieldList, chosen *types.Var, name string) (edits []Edit) {
	for _, field := range list.List {
		switch {
		case field.Names != nil:
		case chosen != nil && field.Pos() <= chosen.Pos() && chosen.Pos() < field.End():
			edits = append(edits, s.insert(field.Pos(), name+" "))
		default:
			edits = append(edits, s.insert(field.Pos(), "_ "))
		}
	}
	return edits
}

// rename returns the edits that give f's context the spare name.
func (s *fileSurveyor) rename(f *function) (edits []Edit) {
	variable := f.carrier.variable
	if variable.Name() == "" {
		list := f.syntax.Params
		if declaration, ok := f.node.(*ast.FuncDecl); ok && variable.Pos() < list.Opening {
			list = declaration.Recv
		}
		return s.nameParams(list, variable, f.spareName)
	}
	for node := range ast.Preorder(f.node) {
		if name, ok := node.(*ast.Ident); ok && s.info.ObjectOf(name) == variable {
			edits = append(edits, Edit{s.offset(name.Pos()), s.offset(name.End()), f.spareName})
		}
	}
	return edits
}

// separators returns what goes around a new first item, just after a list's opening parenthesis. It
// gets a line to itself if the old first item began one.
func (s *fileSurveyor) separators(opening, first token.Pos) (before, after string) {
	gap := s.file.Text[s.offset(opening)+1 : s.offset(first)]
	end := strings.LastIndex(gap, "\n")
	if end < 0 {
		return "", ", "
	}
	line := gap[end+1:]
	indent := line[:len(line)-len(strings.TrimLeft(line, " \t"))]
	if strings.HasSuffix(gap[:end], "\r") {
		return "\r\n" + indent, ","
	}
	return "\n" + indent, ","
}

// separatorsAlone returns what goes around the only item of a list that was empty. Go wants a comma if
// the list closes on a later line.
func (s *fileSurveyor) separatorsAlone(opening, closing token.Pos) (before, after string) {
	if before, after = s.separators(opening, closing); before == "" {
		return "", ""
	}
	return before + "\t", after
}

// addArgument records where a context would go among a call's arguments.
func (s *fileSurveyor) addArgument(holder, callee *function, call *ast.CallExpr, selector *ast.SelectorExpr) {
	site := s.siteAt(holder, call)
	site.Callee = &callee.id
	at := call.Lparen + 1
	if method := s.info.Selections[selector]; method != nil && method.Kind() == types.MethodExpr {
		at, site.Before = call.Args[0].End(), ", " // In T.m(x), the receiver stays first.
	} else if len(call.Args) > 0 {
		site.Before, site.After = s.separators(call.Lparen, call.Args[0].Pos())
	} else {
		site.Before, site.After = s.separatorsAlone(call.Lparen, call.Rparen)
	}
	site.From, site.To = s.offset(at), s.offset(at)
	s.layout.Sites = append(s.layout.Sites, site)
	s.newArguments = append(s.newArguments, call.Lparen)
}

// addPlaceholder takes whether the placeholder is an argument for a parameter of a fixed type. Anywhere
// else its own type may matter, so a context of another type is converted.
func (s *fileSurveyor) addPlaceholder(holder *function, call *ast.CallExpr, isArgument bool) {
	holder.HasPlaceholder = true
	site := s.siteAt(holder, call)
	site.From, site.To = s.offset(call.Pos()), s.offset(call.End())
	if passed := s.passedAt(holder, call); !isArgument && passed != nil && s.kind.isWider(passed.Type()) {
		s.conversions[len(s.layout.Sites)] = call.Pos()
	}
	s.layout.Sites = append(s.layout.Sites, site)
}

func (s *fileSurveyor) siteAt(holder *function, call *ast.CallExpr) Site {
	return Site{Holder: holder.id, Line: s.line(call), Sight: s.sight(holder, call)}
}

func (s *fileSurveyor) noteImport(name string, p *types.Package) {
	noted := imports.Import{Name: name, Path: p.Path(), IsAlias: name != p.Name()}
	if !slices.Contains(s.layout.Imports, noted) {
		s.layout.Imports = append(s.layout.Imports, noted)
	}
}
