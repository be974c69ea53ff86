// Small Go programs in which contexts travel by many routes, and what a plan should make of them.
// The model goes by how each program was put together, and knows nothing of the call graph.

pub type Place = Int where 0 <= it < 4

pub type Origin = placeholder | own | background

// What a function does with the context FROM before it makes CALL, which is given `passed`.
pub table Route | is_followed: Bool | passed: Str  | code: Str {
  direct        | true              | "FROM"       | `CALL`
  derived       | true              | "with(FROM)" | `CALL`
  variables     | true              | "b"          | `a := FROM; b, _ := context.WithCancel(a); CALL`
  declared      | true              | "b"          | `var a, b context.Context = nil, FROM; _ = a; CALL`
  later         | true              | "a"          | `var a context.Context; for range 2 { CALL; a = FROM }`
  circle        | true              | "a"          | `var a, b context.Context; a = b; b = with(a); b = FROM; CALL`
  field         | true              | "s.all[0]"   | `var s box; s.all[0] = FROM; CALL`
  pointer       | true              | "(*p)"       | `p := new(context.Context); (*p) = FROM; CALL`
  address       | true              | "s.one"      | `var s box; (&s).one = FROM; CALL`
  ranged        | true              | "a"          | `for _, a := range []context.Context{FROM} { CALL }`
  switched      | true              | "a"          | `switch a := any(FROM).(type) { case context.Context: CALL }`
  captured      | true              | "a"          | `a := FROM; _ = func(context.Context) { CALL }`
  beside        | false             | "a"          | `a, b := context.Background(), FROM; _ = b; CALL`
  hidden        | false             | "a"          | `a := FROM; _ = a; { a := context.Background(); CALL }`
  twin          | false             | "t.one"      | `var s, t box; s.one = FROM; CALL`
  global        | false             | "global"     | `global = FROM; CALL`
}

// How the context ARG gets to the function FUNC.
pub table Way | is_followed: Bool | code: Str {
  called      | true              | `FUNC(ARG)`
  started     | true              | `go FUNC(ARG)`
  deferred    | true              | `defer (FUNC)(ARG)`
  variable    | true              | `f := FUNC; f(ARG)`
  copied      | true              | `var f, g task; for range 2 { g(ARG); g = f; f = FUNC }`
  asserted    | true              | `var f any = FUNC; f.(func(context.Context))(ARG)`
  helper      | true              | `retry(ARG, FUNC)`
  handed_on   | true              | `var f = FUNC; retry(ARG, nil, f)`
  converted   | true              | `retry(ARG, task(FUNC))`
  untyped     | true              | `keep(FUNC, ARG)`
  other       | false             | `f, g := FUNC, task(nil); _ = f; g(ARG)`
  field       | false             | `var h box; h.run = FUNC; h.run(ARG); retry(ARG, h.run)`
  element     | false             | `h := map[int]task{0: FUNC}; h[0](ARG)`
  result      | false             | `f := same(FUNC); f(ARG)`
  global      | false             | `hook = FUNC; hook(ARG)`
  no_context  | false             | `keep(FUNC, ARG.Err())`
}

// The function that's reached is the callee itself, or a literal that calls it.
pub data Journey {
  caller: Place,
  callee: Place,
  origin: Origin,
  route: Route = :direct,
  way: Way = :called,
  has_literal: Bool = false,
}

// Its functions are F0 to F3, and F0 is the target.
pub data Program {
  has_context: [Bool; 4],
  journeys: Journeys,
  has_stray_placeholder: [Bool; 4] = [false; 4],
  entry: Entry? = none,
}

pub type Journeys = List<Journey> where it.size <= 8
pub type Entry = Int where 1 <= it < 4

// Its odd spacing keeps the planner from formatting the file.
pub const preamble: Str = `
  package m
  import  "context"
  type box struct{ one context.Context; all [1]context.Context; run task }
  type task func(context.Context)
  var hook task
  var global context.Context
  func with(c context.Context) context.Context { return c }
  func same(f task) task { return f }
  func keep(...any) {}
  func retry(c context.Context, all ...task) { all[0](c); all[0](context.TODO()) }
  `

// With no context to pass, it's just a call, whatever else was drawn.
fn Program.is_bare(self, journey: Journey) -> Bool {
  not @has_context[journey.callee] and not journey.has_literal
}

fn Program.involves_caller(self, journey: Journey) -> Bool {
  if @is_bare(journey) { return true }
  journey.route.is_followed and journey.way.is_followed and match journey.origin {
    :placeholder => true
    :own => @has_context[journey.caller]
    :background => false
  }
}

fn Program.is_entry(self, id: Place) -> Bool { @entry is some(entry) and entry == id }

pub fn Program.on_the_way(self) -> Set<Place> {
  var found = Set<Place>()
  _ = found.add(0)
  for _ in 0..4 {
    for journey in @journeys {
      if found.has(journey.callee) and not @is_entry(journey.callee) and @involves_caller(journey) {
        _ = found.add(journey.caller)
      }
    }
  }

  found
}

// Whether a journey gives a context to a function on the way, though nobody is threaded for that
// and it can't be seen to be Background. A literal counts as the function that it's in.
pub fn Program.needs_warning(self, journey: Journey) -> Bool {
  Journey { caller, callee, origin, route, way, has_literal } = journey
  if @is_bare(journey) or not @on_the_way().has(callee) { return false }

  // An entry point's callers are left alone, so a literal that calls one isn't on the way.
  if has_literal and @is_entry(callee) { return @has_context[callee] }

  is_allowed = @is_entry(caller) and route != :captured
  is_traced = @involves_caller(journey) and not @is_entry(callee)
  is_background = origin == :background or (origin == :own and not @has_context[caller])
  is_chosen = route is :beside | :hidden or (route.is_followed and is_background)
  way.is_followed and not (is_allowed or is_traced or is_chosen)
}

fn Program.gains(self, id: Place, threaded: Set<Place>) -> Bool {
  threaded.has(id) and not @has_context[id] and not @is_entry(id)
}

// The best context that a function can pass.
fn Program.at_hand(self, id: Place, threaded: Set<Place>) -> Str {
  if @has_context[id] { "c" } else if @gains(id, threaded) { "ctx" } else { "context.TODO()" }
}

fn Program.placeholder(self, id: Place, threaded: Set<Place>) -> Str {
  if threaded.has(id) { @at_hand(id, threaded) } else { "context.TODO()" }
}

fn Program.takes_one(self, id: Place, threaded: Set<Place>) -> Bool {
  @has_context[id] or @gains(id, threaded)
}

fn Program.call(self, id: Place, context: Str, threaded: Set<Place>) -> Text {
  if @takes_one(id, threaded) { "F{id}({context})" } else { "F{id}()" }
}

fn Program.statement(self, journey: Journey, threaded: Set<Place>) -> Text {
  Journey { caller, callee, origin, route, way, has_literal } = journey
  if @is_bare(journey) { return @call(callee, @at_hand(caller, threaded), threaded) }

  from = match origin {
    :placeholder => @placeholder(caller, threaded)
    :own if @has_context[caller] => "c"
    else => "context.Background()"
  }

  literal = "func(k context.Context) \{ {@call(callee, "k", threaded)} }"
  call = way.code.replace("FUNC", if has_literal { literal } else { "F{callee}" })
  route.code.replace("CALL", call).replace("ARG", route.passed).replace("FROM", from)
}

// A function's text, once a context has been threaded through some of the functions.
pub fn Program.line(self, id: Place, threaded: Set<Place> = Set()) -> Text {
  var body = if @has_stray_placeholder[id] { "_ = {@placeholder(id, threaded)}; " } else { "" }
  for journey in @journeys {
    if journey.caller == id { body.add("\{ {@statement(journey, threaded)} }; ") }
  }

  parameter = if @takes_one(id, threaded) { "{@at_hand(id, threaded)} context.Context" } else { "" }
  "func F{id}({parameter}) \{ {body}}"
}
