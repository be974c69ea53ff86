// Small Go programs in which contexts travel by many routes, and what a plan should make of them.
// The model goes by how each program was put together, and knows nothing of the call graph.

pub type Place = Int where 0 <= it < 4

pub type Origin = placeholder | own | background

// What a function does with the context FROM before it makes CALL, which is given `passed`.
pub table Route | is_followed: Bool | passed: Str  | code: Str {
  direct        | true              | "FROM"       | `CALL`
  derived       | true              | "with(FROM)" | `CALL`
  variables     | true              | "b"          | `a := FROM; b, _ := context.WithCancel(a); CALL`
  declared      | true              | "b"          | `var a, b context.Context = nil, FROM; _ = a; CALL`
  later         | true              | "a"          | `var a context.Context; for range 2 { CALL; a = FROM }`
  circle        | true              | "a"          | `var a, b context.Context; a = b; b = with(a); b = FROM; CALL`
  field         | true              | "s.all[0]"   | `var s box; s.all[0] = FROM; CALL`
  pointer       | true              | "(*p)"       | `p := new(context.Context); (*p) = FROM; CALL`
  address       | true              | "s.one"      | `var s box; (&s).one = FROM; CALL`
  ranged        | true              | "a"          | `for _, a := range []context.Context{FROM} { CALL }`
  switched      | true              | "a"          | `switch a := any(FROM).(type) { case context.Context: CALL }`
  captured      | true              | "a"          | `a := FROM; _ = func(context.Context) { CALL }`
  beside        | false             | "a"          | `a, b := context.Background(), FROM; _ = b; CALL`
  hidden        | false             | "a"          | `a := FROM; _ = a; { a := context.Background(); CALL }`
  twin          | false             | "t.one"      | `var s, t box; s.one = FROM; CALL`
  global        | false             | "global"     | `global = FROM; CALL`
}

// The hook that FUNC is stored in and called through. All that have the type task are one. With
// `other`, it's in a local variable, and the call is through task.
pub type Hook = no_hook | local | task | other

// How the context ARG gets to the function FUNC. It's direct if it's followed without any hook.
pub table Way | is_direct: Bool | hook: Hook | code: Str {
  called      | true            | :no_hook   | `FUNC(ARG)`
  started     | true            | :no_hook   | `go FUNC(ARG)`
  deferred    | true            | :no_hook   | `defer (FUNC)(ARG)`
  variable    | true            | :local     | `f := FUNC; f(ARG)`
  copied      | true            | :task      | `var f, g task; for range 2 { g(ARG); g = f; f = FUNC }`
  asserted    | true            | :no_hook   | `var f any = FUNC; f.(func(context.Context))(ARG)`
  helper      | true            | :no_hook   | `retry(ARG, FUNC)`
  handed_on   | true            | :local     | `var f = FUNC; retry(ARG, nil, f)`
  converted   | true            | :local     | `retry(ARG, task(FUNC))`
  untyped     | true            | :no_hook   | `keep(FUNC, ARG)`
  other       | false           | :other     | `f, g := FUNC, task(nil); _ = f; g(ARG)`
  field       | false           | :task      | `var h box; h.run = FUNC; h.run(ARG); retry(ARG, h.run)`
  element     | false           | :task      | `h := map[int]task{0: FUNC}; h[0](ARG)`
  result      | false           | :task      | `f := same(FUNC); f(ARG)`
  global      | false           | :task      | `hook = FUNC; hook(ARG)`
  channel     | false           | :no_hook   | `h := make(chan func(context.Context)); h <- FUNC; (<-h)(ARG)`
  no_context  | false           | :no_hook   | `keep(FUNC, ARG.Err())`
}

// The function that's reached is the callee itself, or a literal that calls it.
pub data Journey {
  caller: Place,
  callee: Place,
  origin: Origin,
  route: Route = :direct,
  way: Way = :called,
  has_literal: Bool = false,
}

// Its functions are F0 to F3, and F0 is the target.
pub data Program {
  has_context: [Bool; 4],
  journeys: Journeys,
  has_stray_placeholder: [Bool; 4] = [false; 4],
  entry: Entry? = none,
}

pub type Journeys = List<Journey> where it.size <= 8
pub type Entry = Int where 1 <= it < 4

// Its odd spacing keeps the planner from formatting the file.
pub const preamble: Str = `
  package m
  import  "context"
  type box struct{ one context.Context; all [1]context.Context; run task }
  type task func(context.Context)
  var hook task
  var global context.Context
  func with(c context.Context) context.Context { return c }
  func same(f task) task { return f }
  func keep(...any) {}
  func retry(c context.Context, all ...task) { all[0](c); all[0](context.TODO()) }
  `

// With no context to pass, it's just a call, whatever else was drawn.
fn Program.is_bare(self, journey: Journey) -> Bool {
  not @has_context[journey.callee] and not journey.has_literal
}

// Whether the context that it passes comes from its caller.
fn Program.is_traced(self, journey: Journey) -> Bool {
  journey.route.is_followed and match journey.origin {
    :placeholder => true
    :own => @has_context[journey.caller]
    :background => false
  }
}

fn Program.involves_caller(self, journey: Journey) -> Bool {
  @is_bare(journey) or (journey.way.is_direct and @is_traced(journey))
}

fn Program.is_entry(self, id: Place) -> Bool { @entry is some(entry) and entry == id }

fn Program.stores_task(self, journey: Journey) -> Bool {
  journey.way.hook == :task and not @is_bare(journey)
}

// A function that's stored in two hooks joins them.
fn Program.calls_task(self, journey: Journey) -> Bool {
  not @is_bare(journey) and match journey.way.hook {
    :no_hook => false
    :task | :other => true
    :local => not journey.has_literal and @journeys.any(other => {
      @stores_task(other) and not other.has_literal and other.callee == journey.callee
    })
  }
}

fn Program.needs_task(self, found: Set<Place>) -> Bool {
  @journeys.any(
    each => @stores_task(each) and found.has(each.callee) and not @is_entry(each.callee)
  )
}

pub fn Program.on_the_way(self) -> Set<Place> {
  var found = Set<Place>()
  _ = found.add(0)
  for _ in 0..4 {
    for journey in @journeys {
      if found.has(journey.callee) and not @is_entry(journey.callee) and @involves_caller(journey) {
        _ = found.add(journey.caller)
      }

      if @needs_task(found) {
        if @stores_task(journey) and not journey.has_literal { _ = found.add(journey.callee) }
        if @calls_task(journey) and @is_traced(journey) { _ = found.add(journey.caller) }
      }
    }
  }

  found
}

// Whether a journey gives a context to a function on the way, though nobody is threaded for that
// and it can't be seen to be Background. A literal counts as the function that it's in.
pub fn Program.needs_warning(self, journey: Journey) -> Bool {
  Journey { caller, callee, origin, route, way, has_literal } = journey
  is_allowed = @is_entry(caller) and route != :captured
  is_background = origin == :background or (origin == :own and not @has_context[caller])
  is_chosen = route is :beside | :hidden or (route.is_followed and is_background)
  is_lost = not (is_allowed or is_chosen or @is_traced(journey))
  if @calls_task(journey) and @needs_task(@on_the_way()) and is_lost { return true }
  if @is_bare(journey) or not @on_the_way().has(callee) { return false }

  // An entry point's callers are left alone, so a literal that calls one isn't on the way.
  if has_literal and @is_entry(callee) { return @has_context[callee] }

  way.is_direct and (is_lost or (@is_entry(callee) and not is_allowed and not is_chosen))
}

fn Program.gains(self, id: Place, threaded: Set<Place>) -> Bool {
  threaded.has(id) and not @has_context[id] and not @is_entry(id)
}

// The best context that a function can pass.
fn Program.at_hand(self, id: Place, threaded: Set<Place>) -> Str {
  if @has_context[id] { "c" } else if @gains(id, threaded) { "ctx" } else { "context.TODO()" }
}

fn Program.placeholder(self, id: Place, threaded: Set<Place>) -> Str {
  if threaded.has(id) { @at_hand(id, threaded) } else { "context.TODO()" }
}

fn Program.takes_one(self, id: Place, threaded: Set<Place>) -> Bool {
  @has_context[id] or @gains(id, threaded)
}

fn Program.call(self, id: Place, context: Str, threaded: Set<Place>) -> Text {
  if @takes_one(id, threaded) { "F{id}({context})" } else { "F{id}()" }
}

fn Program.statement(self, journey: Journey, threaded: Set<Place>) -> Text {
  Journey { caller, callee, origin, route, way, has_literal } = journey
  if @is_bare(journey) { return @call(callee, @at_hand(caller, threaded), threaded) }

  from = match origin {
    :placeholder => @placeholder(caller, threaded)
    :own if @has_context[caller] => "c"
    else => "context.Background()"
  }

  literal = "func(k context.Context) \{ {@call(callee, "k", threaded)} }"
  call = way.code.replace("FUNC", if has_literal { literal } else { "F{callee}" })
  route.code.replace("CALL", call).replace("ARG", route.passed).replace("FROM", from)
}

// A function's text, once a context has been threaded through some of the functions.
pub fn Program.line(self, id: Place, threaded: Set<Place> = Set()) -> Text {
  var body = if @has_stray_placeholder[id] { "_ = {@placeholder(id, threaded)}; " } else { "" }
  for journey in @journeys {
    if journey.caller == id { body.add("\{ {@statement(journey, threaded)} }; ") }
  }

  parameter = if @takes_one(id, threaded) { "{@at_hand(id, threaded)} context.Context" } else { "" }
  "func F{id}({parameter}) \{ {body}}"
}
