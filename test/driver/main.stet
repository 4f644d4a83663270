// Lets a script use the package. It reads a JSON list of jobs, and writes a list of results, with
// null for each text that can't be written in its syntax.

import io
import json { Json }
import unexpand { CannotEscape, Syntax, Variable, VariableError }

type Preset = dollar | shell | envsubst | make | python_format | jinja
data Job { syntax: Preset, text: Text, variables: Map<Text, Text> }
data Outcome { template: Text, passed_over_count: Int }

Job is Json
Outcome is Json

fn syntax_of(preset: Preset) -> Syntax {
  match preset {
    :dollar => Syntax.dollar()
    :shell => Syntax.shell()
    :envsubst => Syntax.envsubst()
    :make => Syntax.make()
    :python_format => Syntax.python_format()
    :jinja => Syntax.jinja()
  }
}

fn run(job: Job) -> Outcome? {
  variables = job.variables.map((name, value) => Variable { name, value })
  syntax = syntax_of(job.syntax)
  template = unexpand.make_template(job.text, variables, syntax) catch problem {
    if problem is CannotEscape(_) | VariableError(:reserved_name(_)) { return none }
    panic("{problem}")
  }

  if unexpand.expand(template.text, variables, syntax) != job.text {
    panic("it didn't expand back")
  }

  Outcome { template: template.text, passed_over_count: template.passed_over.size }
}

fn main() {
  jobs = json.decode<List<Job>>(io.read_stdin())
  Console.print(json.encode(jobs.map(run)))
}
