// A warning says where a handler passes on the context of a request that it has replaced.
// test/handlers.py judges this on generated code.
import server/scenarios { CommandResult }
import ../main { run_on }
import ../offers { offer_for }
import ../requests { Request }

test "there's a warning for a handler that has replaced its request" with scenarios {
  code = `
    package main

    import (
      "context"
      "net/http"
    )

    func Query() {}

    func Handle(w http.ResponseWriter, req *http.Request) {
      Query()
      req, err := http.NewRequest("GET", "http://backend"+req.URL.Path, nil)
      if err != nil {
        return
      }
      Query() // replaced
    }

    type key struct{}

    func Tag(w http.ResponseWriter, req *http.Request) {
      req = req.WithContext(context.WithValue(req.Context(), key{}, 1))
      Query()
    }

    func main() {
      http.HandleFunc("/", Handle)
      http.HandleFunc("/tag", Tag)
    }
    `
  stdout = `
    Stage 1 of 1
      adds a context to m.Query (main.go:8)

    The plan changes 1 signature in 1 stage. Each stage type-checks.

    `
  stderr = `
    ctxplan: warning: m.Handle passes on its request's context at main.go:16, after it has replaced the request

    `
  expect run_on(code, "--entry m.main") == CommandResult { stdout, stderr }
}

test "a request isn't replaced by one from a call that's given it or its context" {
  (body, count) = each(
    (`r = r.WithContext(context.Background()); slow()`, 0),
    (`r, _ = http.NewRequestWithContext(context.TODO(), "", "", nil); slow()`, 0),
    (`r = other.WithContext(context.WithoutCancel(r.Context())); slow()`, 1),
    (`var next *http.Request; if r.Close { next = r }; if next != nil { r = next }; slow()`, 0),
    (`r = other; slowWith(r.Context())`, 0),
    (`*r = *other; slow(); slowWith(context.TODO())`, 1),
    (`r = map[string]*http.Request{}[r.Host]; slow()`, 1),
    (`r = r.Response.Request; slow()`, 1),
  )
  sample = `
    -- a.go
    package m
    import ("context"; "net/http")
    func slow() {}
    func slowWith(context.Context) {}
    var Handle = func(w http.ResponseWriter, r, other *http.Request) { BODY }
    `.replace("BODY", body)
  warnings = offer_for(sample, Request { targets: ["m.slow*"] }).warnings
  expect warnings.size == count
  expect warnings.all(line => line.ends_with("a.go:5, after it has replaced the request"))
}
