// Replaces the literal values in a text with references to known variables.
//
//     variables = [Variable { name: "HOME", value: "/home/ann" }]
//     template = unexpand.make_template("cd /home/ann/app", variables, Syntax.dollar())
//     // template.text is "cd $HOME/app"

pub module

import ./src/boundaries { is_whole }
import ./src/candidates { is_candidate, is_rival, pick }
import ./src/cover { Match }
import ./src/decisions as decided { checked_choices }
import ./src/doubts as coincidence { Judge }
import ./src/passed_over { needs_report, report_passed_over }
import ./src/places { Locator, is_exactly, overlaps }
import ./src/reader
import ./src/search
import ./src/syntax as syntaxes
import ./src/template as templates
import ./src/turned_down { TurnedDown }
import ./src/variables as variable_index {
  Target, Values, are_top_names, are_valid, has_priority, targets_of, values_by_name,
}
import ./src/writer { filled }

pub type Variable = variable_index.Variable
pub type Syntax = syntaxes.Syntax
pub type Braces = syntaxes.Braces
pub type Escape = syntaxes.Escape
pub type When = syntaxes.When
pub type Template = templates.Template
pub type Replacement = templates.Replacement
pub type Ambiguity = templates.Ambiguity
pub type PassedOver = templates.PassedOver
pub type Place = places.Place
pub type Doubt = coincidence.Doubt
pub type Decision = decided.Decision
pub type DecisionKind = decided.DecisionKind
pub type Fault = decided.Fault

pub type VariableError = variable_index.VariableError
pub type BadDecision = decided.BadDecision
pub type SyntaxError = syntaxes.SyntaxError
pub type ExpandError = reader.ExpandError
pub type CannotEscape = writer.CannotEscape
pub type ValuesTooLarge = search.ValuesTooLarge

// Turns a text into a template that expands back to it. Nothing is matched in the places in `keep`,
// such as the coincidences of an earlier call on the same text. Each of the `decisions` is followed
// exactly, or the call fails.
pub fn make_template(
  text: Str,
  variables: [Variable],
  syntax: Syntax,
  keep: [Place] = [],
  decisions: [Decision] = [],
) -> Template fails VariableError | BadDecision | CannotEscape | ValuesTooLarge {
  // The template stands for the text. proved.stet says the same in terms of `expand`.
  claim if succeeds {
    reader.expansion(result.text, values_by_name(variables), syntax) == text.bytes
  }

  // Its references are exactly the replacements: other values change those places, and no others.
  claim if succeeds {
    every others: Values {
      reader.expansion(result.text, others, syntax) == filled(text, result.replacements, others, 0)
    }
  }

  // Nothing is replaced inside a longer word or number.
  claim if succeeds {
    every replaced in result.replacements {
      is_whole(text, replaced.place.start, replaced.place.end)
    }
  }

  // A tie is never settled by guessing: each variable that's used has priority for that value.
  claim if succeeds {
    every replaced in result.replacements {
      any variable in variables {
        variable.name == replaced.name
          and text.slice(replaced.place.start, replaced.place.end) == variable.value
          and has_priority(variable, variables)
      }
    }
  }

  // A reported tie is real, and names exactly the variables that share the top priority.
  claim if succeeds {
    every tie in result.ambiguities {
      is_whole(text, tie.place.start, tie.place.end)
        and tie.names.size >= 2
        and text.slice(tie.place.start, tie.place.end) is some(value)
        and are_top_names(tie.names, value, variables)
    }
  }

  // It's left literal.
  claim if succeeds {
    every tie in result.ambiguities {
      every replaced in result.replacements {
        not overlaps(tie.place, replaced.place.start, replaced.place.end)
      }
    }
  }

  // No other choice of places covers more of the text.
  claim if succeeds and search.misses_nothing(text, targets_of(variables)) {
    every rival: List<Place> {
      if is_rival(rival, text, variables, keep) {
        rival.sum(place => place.end - place.start) <= result.covered()
      }
    }
  }

  // A match is only left out for another that overlaps it. proved.stet applies this to ties.
  claim if succeeds and search.misses_nothing(text, targets_of(variables)) {
    every place: Place {
      if is_candidate(place.start, place.end, text, variables, keep) {
        (any replaced in result.replacements {
          overlaps(place, replaced.place.start, replaced.place.end)
        }) or any tie in result.ambiguities { overlaps(place, tie.place.start, tie.place.end) }
      }
    }
  }

  // Each replacement and tie holds a value, lies between boundaries and is outside the kept places.
  claim if succeeds {
    (every replaced in result.replacements {
      is_candidate(replaced.place.start, replaced.place.end, text, variables, keep)
    })
      and every tie in result.ambiguities {
        is_candidate(tie.place.start, tie.place.end, text, variables, keep)
      }
  }

  // The replacements and the ties are in order, so no byte is counted twice.
  claim if succeeds { result.is_in_order() }

  // No value stays written out without a report.
  claim if succeeds and search.is_exact(text, targets_of(variables)) {
    every place: Place {
      if needs_report(place.start, place.end, text, variables, keep) {
        result.accounts_for(place.start, place.end)
          or any passed in result.passed_over { is_exactly(passed.place, place.start, place.end) }
      }
    }
  }

  // A place is only passed over if it needs a report, and has no other.
  claim if succeeds and search.is_exact(text, targets_of(variables)) {
    every passed in result.passed_over {
      needs_report(passed.place.start, passed.place.end, text, variables, keep)
        and not result.accounts_for(passed.place.start, passed.place.end)
    }
  }

  // It really holds a value, and its names are exactly those that share the top priority for it.
  claim if succeeds and search.is_exact(text, targets_of(variables)) {
    every passed in result.passed_over {
      text.slice(passed.place.start, passed.place.end) is some(value)
        and are_top_names(passed.names, value, variables)
    }
  }

  // Bad variables are refused, and each refusal but ValuesTooLarge has its cause in the input.
  claim if succeeds { are_valid(variables) }
  claim if fails VariableError(_) {
    not are_valid(variables) or any variable in variables { syntax.reserves(variable.name) }
  }

  claim if fails CannotEscape(refusal) {
    text.get(refusal.place.start) is some(byte) and not syntax.can_write(byte)
  }

  // That trusts the code to say what's special. Whatever it says, a refusal is never for a byte
  // that starts no markup.
  claim if fails CannotEscape(refusal) {
    text.get(refusal.place.start) is some(byte)
      and (syntax.open.get(0) == byte
        or any escape in syntax.escapes { escape.written.get(0) == byte })
  }

  values = values_by_name(variables)
  targets = targets_of(variables)
  var occurrences = search.find_occurrences(text, targets)
  turned_down = TurnedDown.checked(decisions, text, values, targets, occurrences)
  choices = checked_choices(decisions, text, values, keep)

  turned_down.drop_from(edit occurrences, targets)
  avoided = keep + choices.map(choice => choice.place)
  picked = pick(text, targets, occurrences, avoided, proof_only(variables))
  var (replacements, ambiguities) = report_picked(text, picked, targets, turned_down)
  replacements.append(report_choices(text, choices))
  replacements.sort_by_int(replaced => replaced.place.start)

  entries = report_passed_over(
    text,
    targets,
    occurrences,
    replacements,
    ambiguities,
    keep,
    turned_down,
    proof_only(variables),
  )
  template = Template {
    text: writer.write(text, replacements, values, syntax),
    replacements,
    ambiguities,
    passed_over: entries,
  }

  template
}

// Puts each variable's value in place of its references, and undoes the escapes. A value is copied
// as it is, even if it looks like a reference.
pub fn expand(template: Str, variables: [Variable], syntax: Syntax) -> Text
    fails ExpandError | VariableError {
  claim if values_by_name(variables) returns values
      and reader.expansion(template, values, syntax) is some(text) {
    succeeds and result.bytes == text
  }

  reader.expand(template, values_by_name(variables), syntax)
}

// Makes a replacement of each match that has one name, and a tie of each that has several.
fn report_picked(
  text: Str,
  picked: [Match],
  targets: [Target],
  turned_down: TurnedDown,
) -> (List<Replacement>, List<Ambiguity>) {
  var replacements = List<Replacement>(), ties = List<Ambiguity>()
  var locator = Locator(text), judge = Judge(text)
  for found in picked {
    names = turned_down.top_names(found, targets)
    place = locator.place(found.start, found.end)
    if names.size > 1 {
      ties.push(Ambiguity { names, place })
    } else {
      doubts = judge.doubts_about(found.start, found.end, names[0])
      replacements.push(Replacement { name: names[0], place, doubts })
    }
  }

  (replacements, ties)
}

fn report_choices(text: Str, choices: [Decision]) -> List<Replacement> {
  var locator = Locator(text)
  choices.map(choice => Replacement {
    name: choice.name,
    place: locator.place(choice.place.start, choice.place.end),
    doubts: [],
    is_chosen: true,
  })
}
