// Runs one request, prints how long it took, and fails if it's over its limits or its answer is
// wrong.
import spacing { Layout, Problem, Request, lay_out }
import tasks

pub const quick = tasks.Limits { cpu: :total(5s), memory: 500_000_000 }
pub const unlimited = tasks.Limits {}

pub type Answer = fits(Layout) | refused(Problem)

data Stopped { job: Text, request: Request }
data WrongAnswer { job: Text, request: Request }

pub fn run(job: Str, request: Request, limits: tasks.Limits, is_right: fn(Answer) -> Bool) {
  start = Clock.monotonic()
  answer = tasks.isolated(limits, f: () => answer_to(request)) catch _ {
    fail Stopped { job, request }
  }

  outcome = match answer {
    :fits(layout) => "{layout.positions.size} items"
    :refused(_) => "refused"
  }

  Console.print("{job}: {outcome} in {(Clock.monotonic() - start).ms()} ms")
  if not is_right(answer) { fail WrongAnswer { job, request } }
}

fn answer_to(request: Request) -> Answer {
  :fits(lay_out(request) catch problem { return :refused(problem) })
}
