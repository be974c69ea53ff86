// What the planner knows about a module. A function is named by its position in `functions`.

// Why a signature can't change.
pub type PinReason =
  | run_by_go  // main or init
  | test  // a test, benchmark, fuzz test or example
  | initializer  // a package's variable, which has no signature
  | no_body  // it's written in assembly, or linked by name
  | used_as_value  // the subject is where
  | spread_call  // it's called as f(g()) with several results, and the subject is where
  | outside_interface  // it implements the subject, which isn't the module's
  | outside_type  // it's implemented by the subject, which isn't the module's
  | open_hook  // a function enters or leaves it at the subject, and not by another hook
  | foreign_type  // it's a hook whose type, at the subject, is outside or has it as an argument
  | fixed_hook  // it's stored in a hook that can't change
  | kept_hook  // it's a hook that another function keeps as it is, and the subject says why

pub data Pin { reason: PinReason, subject: Text = "" }

// A hook is a variable, a field, a parameter, a result or a named type that holds functions.
pub type Form =
  | function    // or a method, a variable's initializer, or a literal that receives a context
  | variable    // the initializer of a hook, or one that calls none of the module's functions
  | literal     // one with no context. It's part of the function around it, unless it's followed.
  | named_hook  // a package's variable, a field or a named type
  | other_hook

// Anything that may need a context. An interface's method and a hook stand for what they may run.
pub data Function {
  name: Text,
  place: Text = "",
  offset: Size = 0,  // in its file
  form: Form = :function,
  has_context: Bool = false,
  has_placeholder: Bool = false,
  pins: List<Pin> = [],
  nil_call: Text? = none,  // the place of the first call by name that writes nil for its context

  // If it's a hook or is stored in one, the hook that stands for all that are joined to that. This
  // is called their head, and has all of their pins.
  joined: Size? = none,
  keeps: List<Size> = [],   // the heads of the hooks that can't change unless it does
  around: Size? = none,     // what a literal is in, unless it counts as part of that
  stored_in: Text? = none,  // the name of a field or a package's variable that keeps a literal
}

// The name as a call would spell it, without its package or its type.
pub fn Function.short_name(self) -> Str { @name.cut_last('.').1 else @name }

pub fn Function.is_hook(self) -> Bool { @form is :named_hook | :other_hook }

pub fn Function.is_initializer(self) -> Bool { @pins.any(pin => pin.reason == :initializer) }

// The file that it's in, which has its calls too.
pub fn Function.path(self) -> Str { @place.cut_last(':').0 }

// Passing a context to a callback, even by way of a helper, counts as a call to that callback.
// Passing one to an outside interface's method counts as a call to each implementation.
//
// `origins` are the functions whose placeholder or own context goes into the context that it
// passes, or that it would pass if the callee gained a parameter. In a literal, they needn't be the
// caller.
pub data Call {
  caller: Size,
  callee: Size,
  origins: List<Size> = [],
  is_from_background: Bool = false,  // whether context.Background() goes into that context
  line: Size = 0,
}

// An interface's method and one that implements it, or a hook and what's stored in it or joined to
// it. Their signatures have to stay alike.
pub data Tie { first: Size, second: Size }

pub data CallGraph { functions: List<Function>, calls: List<Call> = [], ties: List<Tie> = [] }
  where calls.all(call => call.caller < functions.size and call.callee < functions.size),
    calls.all(call => call.origins.all(origin => origin < functions.size)),
    ties.all(tie => tie.first < functions.size and tie.second < functions.size)
