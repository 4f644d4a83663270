// Replaces the literal values in a text with references to known variables.
//
//     variables = [Variable { name: "HOME", value: "/home/ann" }]
//     template = unexpand.make_template("cd /home/ann/app", variables, Syntax.dollar())
//     // template.text is "cd $HOME/app"

pub module

import ./src/assumptions { finds_all_at_boundaries, is_exact }
import ./src/boundaries { is_whole }
import ./src/candidates { is_candidate, is_rival, pick }
import ./src/decisions as decided { checked_choices, is_chosen, is_turned_down }
import ./src/doubts
import ./src/passed_over { needs_report, report_passed_over }
import ./src/places { is_clear, is_exactly, overlaps }
import ./src/reader
import ./src/report { is_settled, merged, report_choices, report_picked }
import ./src/search
import ./src/syntax as syntaxes
import ./src/template as templates
import ./src/turned_down { TurnedDown, are_names_at }
import ./src/variables as variable_index { Values, are_valid, targets_of, values_by_name }
import ./src/writer { filled }

pub type Variable = variable_index.Variable
pub type Syntax = syntaxes.Syntax
pub type Braces = syntaxes.Braces
pub type Escape = syntaxes.Escape
pub type When = syntaxes.When
pub type Template = templates.Template
pub type Replacement = templates.Replacement
pub type Ambiguity = templates.Ambiguity
pub type PassedOver = templates.PassedOver
pub type Place = places.Place
pub type Doubt = doubts.Doubt
pub type Decision = decided.Decision
pub type DecisionKind = decided.DecisionKind
pub type Fault = decided.Fault

pub type VariableError = variable_index.VariableError
pub type BadDecision = decided.BadDecision
pub type SyntaxError = syntaxes.SyntaxError
pub type ExpandError = reader.ExpandError
pub type CannotEscape = writer.CannotEscape
pub type ValuesTooLarge = search.ValuesTooLarge

// Turns a text into a template that expands back to it. Nothing is matched in the places in `keep`,
// such as the coincidences of an earlier call on the same text. Each of the `decisions` is followed
// exactly, or the call fails.
pub fn make_template(
  text: Str,
  variables: [Variable],
  syntax: Syntax,
  keep: [Place] = [],
  decisions: [Decision] = [],
) -> Template fails VariableError | BadDecision | CannotEscape | ValuesTooLarge {
  // The claims are grouped by subject. Their order matters, since each proof may use those above.

  // --- Expanding ---

  // The template stands for the text. proved.stet says the same in terms of `expand`.
  claim if succeeds {
    reader.expansion(result.text, values_by_name(variables), syntax) == text.bytes
  }

  // Its references are exactly the replacements: other values change those places, and no others.
  claim if succeeds {
    every others: Values {
      reader.expansion(result.text, others, syntax) == filled(text, result.replacements, others, 0)
    }
  }

  // --- Decisions ---

  // Each choice is a replacement with no doubts, and no other is marked as chosen.
  claim if succeeds {
    (every made in decisions {
      made.kind is :turn_down or any replaced in result.replacements {
        made.is_about(replaced.name, replaced.place.start, replaced.place.end)
          and replaced.is_chosen
          and replaced.doubts.is_empty()
      }
    })
      and every replaced in result.replacements {
        replaced.is_chosen
          == is_chosen(replaced.name, replaced.place.start, replaced.place.end, decisions)
      }
  }

  // A variable is never used where it was turned down.
  claim if succeeds {
    every replaced in result.replacements {
      not is_turned_down(replaced.name, replaced.place.start, replaced.place.end, decisions)
    }
  }

  // A bad decision is refused. The place of one that turns down is checked by the search.
  claim if succeeds {
    every made in decisions {
      if made.kind is :choose or is_exact(text, targets_of(variables)) {
        every reason: Fault { not made.has_fault(reason, text, variables, keep, decisions) }
      }
    }
  }

  // The decision that's blamed is one of the caller's, and the reason is true.
  claim if fails BadDecision(bad) {
    decisions.has(bad.decision)
      and bad.decision.has_fault(bad.reason, text, variables, keep, decisions)
  }

  // --- Ties ---

  // A tie is never settled by guessing: each variable that's used was chosen, or has priority among
  // those that are left there.
  claim if succeeds {
    every replaced in result.replacements {
      replaced.is_chosen or is_settled(replaced, text, variables, decisions)
    }
  }

  // A reported tie is real, and names exactly the variables that share the top priority there.
  claim if succeeds {
    every tie in result.ambiguities {
      is_whole(text, tie.place.start, tie.place.end)
        and tie.names.size >= 2
        and are_names_at(tie.names, tie.place.start, tie.place.end, text, variables, decisions)
    }
  }

  // It's left literal.
  claim if succeeds {
    every tie in result.ambiguities {
      every replaced in result.replacements {
        not overlaps(tie.place, replaced.place.start, replaced.place.end)
      }
    }
  }

  // --- Where the replacements and the ties are ---

  // Nothing is replaced inside a longer word or number, unless it was chosen.
  claim if succeeds {
    every replaced in result.replacements {
      replaced.is_chosen or is_whole(text, replaced.place.start, replaced.place.end)
    }
  }

  // Each replacement and tie holds a value, lies between boundaries and is outside the kept and
  // the chosen places. A choice is only outside the kept ones.
  claim if succeeds {
    (every replaced in result.replacements {
      if replaced.is_chosen {
        is_clear(replaced.place.start, replaced.place.end, keep)
      } else {
        is_candidate(replaced.place.start, replaced.place.end, text, variables, keep, decisions)
      }
    })
      and every tie in result.ambiguities {
        is_candidate(tie.place.start, tie.place.end, text, variables, keep, decisions)
      }
  }

  // The replacements and the ties are in order, so no byte is counted twice.
  claim if succeeds { result.is_in_order() }

  // --- The best cover ---

  // No other set of places covers more of the text that the choices leave.
  claim if succeeds and finds_all_at_boundaries(text, targets_of(variables)) {
    every rival: List<Place> {
      if is_rival(rival, text, variables, keep, decisions) {
        rival.sum(place => place.end - place.start) <= result.covered()
      }
    }
  }

  // A match is only left out for another that overlaps it. proved.stet applies this to ties.
  claim if succeeds and finds_all_at_boundaries(text, targets_of(variables)) {
    every place: Place {
      if is_candidate(place.start, place.end, text, variables, keep, decisions) {
        (any replaced in result.replacements {
          overlaps(place, replaced.place.start, replaced.place.end)
        }) or any tie in result.ambiguities { overlaps(place, tie.place.start, tie.place.end) }
      }
    }
  }

  // --- Places that are passed over ---

  // No value stays written out without a report.
  claim if succeeds and is_exact(text, targets_of(variables)) {
    every place: Place {
      if needs_report(place.start, place.end, text, variables, keep, decisions) {
        result.accounts_for(place.start, place.end)
          or any passed in result.passed_over { is_exactly(passed.place, place.start, place.end) }
      }
    }
  }

  // A place is only passed over if it needs a report, and has no other.
  claim if succeeds and is_exact(text, targets_of(variables)) {
    every passed in result.passed_over {
      needs_report(passed.place.start, passed.place.end, text, variables, keep, decisions)
        and not result.accounts_for(passed.place.start, passed.place.end)
    }
  }

  // It really holds a value, and its names are exactly those that share the top priority for it.
  claim if succeeds and is_exact(text, targets_of(variables)) {
    every passed in result.passed_over {
      are_names_at(passed.names, passed.place.start, passed.place.end, text, variables, decisions)
    }
  }

  // --- The other failures ---

  // Bad variables are refused. Good ones only are if the syntax rules out one of their names.
  claim if succeeds { are_valid(variables) }
  claim if fails VariableError(_) {
    not are_valid(variables) or any variable in variables {
      syntax.reserves(variable.name) or syntax.omits(variable.name)
    }
  }

  // A character is only refused if it can be special, and has no escape.
  claim if fails CannotEscape(refusal) {
    text.get(refusal.place.start) is some(byte) and not syntax.can_write(byte)
  }

  // That trusts the code to say what's special. Whatever it says, a refusal is never for a byte
  // that starts no markup.
  claim if fails CannotEscape(refusal) {
    text.get(refusal.place.start) is some(byte)
      and (syntax.open.get(0) == byte
        or any escape in syntax.escapes { escape.written.get(0) == byte })
  }

  // With a list of names, it's only for a reference to one of them.
  claim if fails CannotEscape(refusal) and syntax.listed is not none {
    syntax.starts_listed(text.bytes[refusal.place.start..])
  }

  // --- The work itself ---

  values = values_by_name(variables)
  targets = targets_of(variables)
  var occurrences = search.find_occurrences(text, targets)
  turned_down =
    TurnedDown.checked(decisions, text, values, targets, occurrences, proof_only(variables))
  choices = checked_choices(decisions, text, values, keep, proof_only(variables))

  spec all = occurrences
  turned_down.drop_from(edit occurrences, targets, proof_only(decisions))
  proof assumptions.hold_after_dropping(all, occurrences, text, targets, variables, keep, decisions)

  picked =
    pick(text, targets, occurrences, keep, choices, proof_only(variables), proof_only(decisions))
  (settled, ambiguities) =
    report_picked(text, picked, targets, turned_down, proof_only(variables), proof_only(decisions))
  replacements = merged(settled, report_choices(text, choices))

  // This is what makes the template expand back.
  prove every replaced in replacements { writer.holds_its_value(replaced, text, values) }

  entries = report_passed_over(
    text,
    targets,
    occurrences,
    replacements,
    ambiguities,
    keep,
    turned_down,
    proof_only(variables),
    proof_only(decisions),
  )
  Template {
    text: writer.write(text, replacements, values, syntax),
    replacements,
    ambiguities,
    passed_over: entries,
  }
}

// Puts each variable's value in place of its references, and undoes the escapes. A value is copied
// as it is, even if it looks like a reference.
pub fn expand(template: Str, variables: [Variable], syntax: Syntax) -> Text
    fails ExpandError | VariableError {
  claim if values_by_name(variables) returns values
      and reader.expansion(template, values, syntax) is some(text) {
    succeeds and result.bytes == text
  }

  // With a list of names, any template expands if each name has a variable.
  claim if syntax.listed is some(names)
      and are_valid(variables)
      and (every name in names {
        any variable in variables { variable.name.bytes == name }
      }) {
    succeeds
  }

  reader.expand(template, values_by_name(variables), syntax)
}
