// Where a file can be edited, and with what. Positions count bytes in the file as it was read.

// It's an alias if `name` isn't the package's own name.
pub data Import { name: Text, path: Text, is_alias: Bool = false }

pub data Edit { from: Size, to: Size, text: Text } where from <= to

pub data Signature {
  function: Size,
  gain: List<Edit>,       // adds the parameter. It's empty if the function has a context.
  rename: List<Edit>,     // gives the context that it has a name that nothing hides
  context: Text,          // such as ctx or r.Context()
  renamed_context: Text,  // the same, after the rename
}

// A function type that's written out for a hook. It changes when `function` gains a context.
pub data HookType { function: Size, gain: List<Edit> }

// Two hooks that are declared together, as in `a, b func()`. They change when `function` and `next`
// gain a context. While only one has, the first gets a type of its own by one of the edits.
pub data Split { function: Size, next: Size, plain: Edit, gained: Edit }

// What the name of a function's context stands for at a site.
pub type Sight =
  | parameter
  | inner_context  // a context that an inner block declares, such as one with a timeout
  | hidden  // something else, a context that may be nil, or the parameter has no name
  | maybe_nil  // the function's code or a call to it shows that it may be nil, so none is passed

// What's known of a context that could be passed at a site.
pub data Context {
  has_ended: Bool,       // the function's own code shows that it may have ended by then
  is_replaced: Bool,     // it's that of a handler's request, which may have been replaced
  literals: List<Size>,  // those around the site that would keep it in a field or a variable
}

// A local variable of exactly the context type, that a function with no context could pass at a
// site. It's the last declared of those that can be named there and are safe to pass.
pub data Variable { name: Text, declared_at: Size, context: Context }

// A place for a context in the body of `holder`. It's an argument that a call would need if
// `callee` gained a parameter, or with no callee, a placeholder that's already there.
pub data Site {
  holder: Size,
  callee: Size?,
  line: Size,
  from: Size,
  to: Size,
  before: Text,  // these two separate it from the other arguments, or convert it
  after: Text,
  sight: Sight,
  context: Context,  // the holder's, whether it has that already or would gain it
  variable: Variable?,
} where from <= to

pub data Layout {
  path: Text,
  placeholder: Text,      // such as context.TODO()
  imports: List<Import>,  // those that edits may start or stop using
  signatures: List<Signature>,
  hook_types: List<HookType>,
  splits: List<Split>,
  sites: List<Site>,
}
