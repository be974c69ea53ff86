package survey

import (
	"fmt"
	"go/types"
	"strings"

	"ctxplan/go/load"
)

// A kind is the context type, with the function that makes placeholders of it.
type kind struct {
	name        *types.TypeName
	isPointer   bool
	typ         types.Type
	placeholder *types.Func
}

func findKind(module *load.Module, typeName, placeholderName string) (*kind, error) {
	k := &kind{}
	typeName, k.isPointer = strings.CutPrefix(typeName, "*")
	object, err := lookUp(module, typeName)
	if err != nil {
		return nil, err
	}
	if k.name, _ = object.(*types.TypeName); k.name == nil || isGeneric(k.name.Type()) {
		return nil, fmt.Errorf("%s isn't a type without type parameters", typeName)
	}
	if k.typ = k.name.Type(); k.isPointer {
		k.typ = types.NewPointer(k.typ)
	}

	if object, err = lookUp(module, placeholderName); err != nil {
		return nil, err
	}
	if k.placeholder, _ = object.(*types.Func); k.placeholder != nil {
		signature := k.placeholder.Signature()
		if signature.Params().Len() == 0 && signature.Results().Len() == 1 &&
			types.AssignableTo(signature.Results().At(0).Type(), k.typ) {
			return k, nil
		}
	}
	return nil, fmt.Errorf("%s isn't a func() %s", placeholderName, k.typ)
}

// lookUp finds a name such as example.com/app/scope.Scope.
func lookUp(module *load.Module, name string) (types.Object, error) {
	dot := strings.LastIndex(name, ".")
	if dot <= strings.LastIndex(name, "/")+1 {
		return nil, fmt.Errorf("%s isn't an import path, a dot and a name", name)
	}
	imported, err := module.Import(name[:dot])
	if err != nil {
		return nil, fmt.Errorf("can't import %s: %w", name[:dot], err)
	}
	object := imported.Scope().Lookup(name[dot+1:])
	if object == nil {
		return nil, fmt.Errorf("%s doesn't declare %s", name[:dot], name[dot+1:])
	}
	return object, nil
}

// accepts reports whether a value of type t can be passed as the context.
func (k *kind) accepts(t types.Type) bool {
	methods, isInterface := k.typ.Underlying().(*types.Interface)
	return types.Identical(t, k.typ) || isInterface && !methods.Empty() && types.Implements(t, methods)
}

// isWider reports whether t can be passed as the context, but is another type.
func (k *kind) isWider(t types.Type) bool { return k.accepts(t) && !types.Identical(t, k.typ) }

// isIn reports whether a value of type t is a context, or a request that has one. A type switch's
// variable, which has no type, may be.
func (k *kind) isIn(t types.Type) bool {
	return t == nil || k.accepts(t) || isNamed(t, "context", "Context") || isNamed(baseType(t), "net/http", "Request")
}

// A carrier is the parameter or receiver by which a function already gets a context.
type carrier struct {
	variable  *types.Var
	isRequest bool
}

func (k *kind) carrierOf(signature *types.Signature) *carrier {
	var wider, request *types.Var
	hasWriter := false
	for param := range signature.Params().Variables() {
		switch t := param.Type(); {
		case types.Identical(t, k.typ):
			return &carrier{variable: param}
		case wider == nil && k.accepts(t):
			wider = param
		case request == nil && isNamed(pointee(t), "net/http", "Request"):
			request = param
		case isNamed(t, "net/http", "ResponseWriter"):
			hasWriter = true
		}
	}
	switch receiver := signature.Recv(); {
	case wider != nil:
		return &carrier{variable: wider}
	case k.isReceiver(receiver):
		return &carrier{variable: receiver}
	case request != nil && hasWriter && isNamed(k.typ, "context", "Context"):
		return &carrier{variable: request, isRequest: true}
	}
	return nil
}

// isReceiver reports whether a method's receiver, which may be nil, is a context.
func (k *kind) isReceiver(receiver *types.Var) bool {
	return receiver != nil && types.Identical(receiver.Type(), k.typ)
}

// carries reports whether a parameter brings a context. Several may, though only one is the carrier.
func (k *kind) carries(signature *types.Signature, param *types.Var) bool {
	carrier := k.carrierOf(signature)
	return carrier != nil && (param == carrier.variable || k.accepts(param.Type()))
}
