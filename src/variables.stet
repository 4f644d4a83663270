// The caller's variables, checked and indexed by name and by value.

import ./names { is_name }

// If several variables have the same value, the one with the highest priority is used.
pub data Variable { name: Text, value: Text, priority: Int = 0 }

// Each case holds the name at fault. A name that's reserved, or isn't in the syntax's list, is only
// refused if the template would use it.
pub type VariableError =
  | bad_name(Text)
  | conflicting_values(Text)
  | reserved_name(Text)
  | unlisted_name(Text)

pub VariableError is Shown {
  fn text(self) -> Text {
    match self {
      :bad_name(name) => "\"{name}\" can't be the name of a variable"
      :conflicting_values(name) => "{name} is given two different values"
      :reserved_name(name) => "{name} means something else in this syntax, so it needs another name"
      :unlisted_name(name) =>
        "{name} isn't in the syntax's list of names, so it wouldn't be expanded"
    }
  }
}

// Each variable's value, by its name. The keys are bytes because templates are read as bytes.
pub type Values = Map<List<u8>, Text>

pub fn values_by_name(variables: [Variable]) -> Values fails VariableError {
  claim succeeds == are_valid(variables)
  claim if succeeds { are_values_of(result, variables) }

  var values = Values()
  for index, variable in variables {
    invariant every name: List<u8> {
      if values.get(name) is some(value) {
        any earlier in variables[..index] { earlier.name.bytes == name and earlier.value == value }
      }
    }

    if not is_name(variable.name) { fail :bad_name(variable.name) }
    if values.get(variable.name.bytes) is some(value) and value != variable.value {
      fail :conflicting_values(variable.name)
    }

    values[copy variable.name.bytes] = variable.value
  }

  values
}

pub spec fn are_values_of(values: Values, variables: [Variable]) -> Bool {
  (every variable in variables {
    is_name(variable.name) and values.get(variable.name.bytes) == variable.value
  })
    and every name, _ in values {
      any variable in variables { variable.name.bytes == name }
    }
}

pub spec fn are_valid(variables: [Variable]) -> Bool {
  every variable in variables {
    is_name(variable.name)
      and every other in variables { other.name != variable.name or other.value == variable.value }
  }
}

// A value to look for, and the variables that have it, in order of falling priority. Those that tie
// are in the order that they were given, and a name that's repeated has its highest priority.
pub data Target { value: Text, holders: List<Variable> }

// Returns a target for each distinct value, apart from the empty one, which would match anywhere.
pub fn targets_of(variables: [Variable]) -> List<Target> {
  claim are_targets_of(result, variables)

  var targets = List<Target>()
  for value, group in variables.group_by(variable => variable.value) {
    if value.is_empty() { continue }
    prove every variable in variables {
      if variable.value == value { group.has(variable) }
    }

    next = Target { value, holders: ranked(group) }
    prove next.ranks(variables)
    targets.push(next)
  }

  targets
}

pub spec fn are_targets_of(targets: [Target], variables: [Variable]) -> Bool {
  (every variable in variables {
    variable.value.is_empty() or any target in targets { target.value == variable.value }
  })
    and every target in targets {
      not target.value.is_empty() and target.holders.size > 0 and target.ranks(variables)
    }
}

// Whether the holders are the variables that have the value, each at its highest priority.
pub spec fn Target.ranks(self, variables: [Variable]) -> Bool {
  is_ranked(@holders)
    and (every holder in @holders { variables.has(holder) and holder.value == @value })
    and every variable in variables {
      if variable.value == @value { stands_for(@holders, variable) }
    }
}

spec fn is_ranked(holders: [Variable]) -> Bool {
  every j in 0..holders.size {
    every i in 0..j {
      holders[i].name != holders[j].name and holders[i].priority >= holders[j].priority
    }
  }
}

spec fn stands_for(holders: [Variable], variable: Variable) -> Bool {
  any holder in holders {
    holder.name == variable.name and holder.priority >= variable.priority
  }
}

// Whether these are the names that nothing outranks for a value: all of them, and each just once.
pub spec fn are_top_names(names: [Text], value: [u8], variables: [Variable]) -> Bool {
  names.size > 0
    and is_distinct(names)
    and (every name in names {
      any variable in variables { variable.name == name and leads(variable, value, variables) }
    })
    and every variable in variables {
      if leads(variable, value, variables) { names.has(variable.name) }
    }
}

spec fn leads(variable: Variable, value: [u8], variables: [Variable]) -> Bool {
  variable.value.bytes == value and every other in variables {
    other.value.bytes != value or other.priority <= variable.priority
  }
}

pub spec fn is_distinct(names: [Text]) -> Bool {
  every j in 0..names.size {
    every i in 0..j { names[i] != names[j] }
  }
}

// A name that's alone at the top has priority.
pub proof fn sole_name_has_priority(names: [Text], value: [u8], variables: [Variable]) {
  require names.size == 1 and are_top_names(names, value, variables)

  claim any variable in variables {
    variable.name == names[0]
      and variable.value.bytes == value
      and has_priority(variable, variables)
  }
}

fn ranked(group: [Variable]) -> List<Variable> {
  claim is_ranked(result) and every holder in result { group.has(holder) }
  claim every variable in group { stands_for(result, variable) }

  var by_priority = copy group
  by_priority.sort_with((a, b) => a.priority > b.priority)

  var holders = List<Variable>(), names = Set<Text>()
  for index, variable in by_priority {
    invariant is_ranked(holders)
      and every holder in holders { by_priority[..index].has(holder) and names.has(holder.name) }
    invariant every name in names {
      any holder in holders { holder.name == name }
    }

    invariant every done in by_priority[..index] { stands_for(holders, done) }

    if names.add(variable.name) { holders.push(variable) }
  }

  holders
}

// Whether a variable outranks every other that has its value.
pub spec fn has_priority(variable: Variable, variables: [Variable]) -> Bool {
  every other in variables {
    other.name == variable.name
      or other.value != variable.value
      or other.priority < variable.priority
  }
}
