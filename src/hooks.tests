// Checks which hooks a plan changes, against a model. src/rules/hooks.tests has the plain cases.
import ./offers { hook_offer }

type Place = Int where 0 <= it < 4
type Hook = Int where 0 <= it < 3
type Callee = function(Place) | hook(Hook)
type Statement = call(Callee) | store(Hook, Place) | store_literal(Hook, Callee)

// Functions F0 to F3, of which F0 is the target, and variables h0 to h2.
data Program { statements: Statements }

type Statements = List<(Place, Statement)> where it.size <= 12

fn Callee.name(self) -> Text {
  match self {
    :function(id) => "F{id}"
    :hook(id) => "h{id}"
  }
}

fn Program.text(self) -> Text {
  var text = "var h0 func(); var h1 func(); var h2 func()"
  for id in 0..4 {
    body = @statements.filter(each => each.0 == id).map(((_, statement)) => match statement {
      :call(callee) => "{callee.name()}()"
      :store(hook, function) => "h{hook} = F{function}"
      :store_literal(hook, callee) => "h{hook} = func() \{ {callee.name()}() }"
    })

    text.add("\nfunc F{id}() \{ {body.join("; ")} }")
  }

  text
}

// All that needs a context if the hooks in `changed` change, and the `given` names need one.
fn Program.needed(self, changed: Set<Text>, given: Set<Text>) -> Set<Text> {
  var found = copy given
  for _ in 0..7 {
    for (id, statement) in @statements {
      match statement {
        :call(callee) => if found.has(callee.name()) { _ = found.add("F{id}") }
        :store(hook, function) => if found.has("h{hook}") or found.has("F{function}") {
          found.extend(["h{hook}", "F{function}"])
        }
        :store_literal(hook, callee) => if found.has(callee.name()) and not changed.has("h{hook}") {
          _ = found.add("F{id}")
        }
      }
    }
  }

  found
}

fn hooks_among(names: Set<Text>) -> Set<Text> { names.filter(name => name.starts_with("h")) }

// Checks that the plan is right for the hooks that it changes. Returns whether it changes none
// without a function in it that needs a context, if any choice of hooks allows for that.
fn is_exact(program: Program) -> Bool {
  description = hook_offer(program.text(), [], ["m.F0"]).description
  names: List<Text> = ["F0", "F1", "F2", "F3", "h0", "h1", "h2"]
  target = Set.of(names[..1])
  gained = Set.of(names.filter(name => description.contains("adds a context to x.io/m.{name} ")))
  changed = hooks_among(gained)
  expect gained == program.needed(changed, changed.union(target))
  expect description.count(".func")
    == program.statements.count(each => each.1 is :store_literal(id, _) and changed.has("h{id}"))

  choices = List.filled_by(8, bits => {
    Set.of([0, 1, 2].filter(id => (bits >> id) & 1 == 1).map(id => "h{id}"))
  })

  exact = choices.filter(choice => hooks_among(program.needed(choice, target)) == choice)
  exact.is_empty() or exact.has(changed)
}

// The hooks that the functions around some hooks' literals could lead to.
fn Program.beyond(self, hooks: Set<Text>) -> Set<Text> {
  around = @statements.filter(each => each.1 is :store_literal(id, _) and hooks.has("h{id}"))
  hooks_among(@needed(Set(), Set.of(around.map(each => "F{each.0}"))))
}

// With three hooks, a path of three such steps has to visit one of them twice.
fn Program.has_circle(self) -> Bool {
  all: List<Text> = ["h0", "h1", "h2"]
  not @beyond(@beyond(@beyond(Set.of(all)))).is_empty()
}

test "just the hooks that have to change do, and their literals put nobody on the way" (
  program: Program,
) {
  set_time_limit(120s)
  expect is_exact(program) or program.has_circle()
}

test "that holds for small circles too, where the function around a literal is stored" {
  set_time_limit(120s)
  (first, second): (Hook, Hook) = (each(0, 1, 2), each(0, 1, 2))
  statements: Statements = [
    (1, :store_literal(0, :function(0))),
    (2, :store_literal(1, each(Callee.function(0), Callee.function(1), Callee.hook(1)))),
    (3, :store(first, 1)),
    (3, :store(second, 2)),
    (3, each(Statement.store(0, 0), Statement.store(1, 0), Statement.call(:hook(1)))),
  ]
  expect is_exact(Program { statements })
}
