import ./samples { load, source_of }
import ./sketches { sketch }

fn offer_for(sample: Str, request: Request, size: StageSize = 10) -> Offer {
  offer(load(sample), source_of(sample), Kind {}, request, size)
}

test "a method may come to match an interface that has nothing to do with the targets" {
  sample = `
    -- a.go
    package m
    import "context"
    type Job struct{}
    func (Job) Run() {}
    type Service interface{ Run(context.Context) }
    func start(s Service) { s.Run(context.TODO()) }
    `
  expect offer_for(sample, Request { targets: ["m.Job.Run"] }).patches.size == 1
}

test "the last check notices a missing context, or a placeholder that's left" {
  (code, goal) = sketch([:chain(2), :entry(2)])
  plan = Plan(code, goal, 1)
  expect is_finished(plan, sketch([:context(0), :context(1), :placeholder(2)]).0)
  expect not is_finished(plan, sketch([:context(0), :placeholder(2)]).0)
  expect not is_finished(plan, sketch([:context(0), :context(1), :placeholder(each(1, 3))]).0)
  expect not is_finished(plan, sketch([:context(0), :context(1), :context(each(2, 3))]).0)
}
