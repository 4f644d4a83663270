// Lets a script use the package. It reads a JSON list of jobs, and writes a list of results, with
// null for each text that can't be written in its syntax. With the argument `expand`, each job's
// text is a template to expand.

import io
import json { Json }
import unexpand { CannotEscape, Decision, Place, Syntax, Variable, VariableError }

type Preset = dollar | shell | envsubst | envsubst_only | make | python_format | jinja

// A name, a start and an end.
type Spot = (Text, Size, Size)

data Job {
  syntax: Preset,
  names: List<Text> = [],
  text: Text,
  variables: Map<Text, Text>,
  priorities: Map<Text, Int> = Map(),
  choose: List<Spot> = [],
  turn_down: List<Spot> = [],
}

data Outcome { template: Text, passed_over_count: Int }

Job is Json
Outcome is Json

fn syntax_of(job: Job) -> Syntax {
  match job.syntax {
    :dollar => Syntax.dollar()
    :shell => Syntax.shell()
    :envsubst => Syntax.envsubst()
    :envsubst_only => Syntax.envsubst_only(job.names)
    :make => Syntax.make()
    :python_format => Syntax.python_format()
    :jinja => Syntax.jinja()
  }
}

fn place_of(spot: Spot) -> Place { Place { start: spot.1, end: spot.2, line: 1, column: 1 } }

fn variables_of(job: Job) -> List<Variable> {
  job.variables.map((name, value) => Variable {
    name,
    value,
    priority: job.priorities.get(name) else 0,
  })
}

fn expand(job: Job) -> Text { unexpand.expand(job.text, variables_of(job), syntax_of(job)) }

fn run(job: Job) -> Outcome? {
  variables = variables_of(job)
  decisions = job.choose.map(spot => Decision.choose(spot.0, place_of(spot)))
    + job.turn_down.map(spot => Decision.turn_down(spot.0, place_of(spot)))
  syntax = syntax_of(job)
  template = unexpand.make_template(job.text, variables, syntax, [], decisions) catch problem {
    if problem is CannotEscape(_) | VariableError(:reserved_name(_)) { return none }
    panic("{problem}")
  }

  if unexpand.expand(template.text, variables, syntax) != job.text {
    panic("it didn't expand back")
  }

  Outcome { template: template.text, passed_over_count: template.passed_over.size }
}

fn main() {
  jobs = json.decode<List<Job>>(io.read_stdin())
  if Env.args() is ["expand"] {
    Console.print(json.encode(jobs.map(expand)))
  } else {
    Console.print(json.encode(jobs.map(run)))
  }
}
