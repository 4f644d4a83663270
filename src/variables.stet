// The caller's variables, checked and indexed by name and by value.

import ./names { is_name }

// If several variables have the same value, the one with the highest priority is used.
pub data Variable { name: Text, value: Text, priority: Int = 0 }

// Each case holds the name at fault.
pub type VariableError = bad_name(Text) | conflicting_values(Text)

pub VariableError is Shown {
  fn text(self) -> Text {
    match self {
      :bad_name(name) => "\"{name}\" can't be the name of a variable"
      :conflicting_values(name) => "{name} is given two different values"
    }
  }
}

// Each variable's value, by its name. The keys are bytes because templates are read as bytes.
pub type Values = Map<List<u8>, Text>

pub fn values_by_name(variables: [Variable]) -> Values fails VariableError {
  var values = Values()
  for variable in variables {
    if not is_name(variable.name) { fail :bad_name(variable.name) }
    if values.get(variable.name.bytes) is some(value) and value != variable.value {
      fail :conflicting_values(variable.name)
    }

    values[copy variable.name.bytes] = variable.value
  }

  values
}

// A value to look for, and the names that share the highest priority for it.
pub data Target { value: Text, names: List<Text> }

pub fn Target.is_tied(self) -> Bool { @names.size > 1 }

// Returns a target for each distinct value, apart from the empty one, which would match anywhere.
pub fn targets_of(variables: [Variable]) -> List<Target> {
  groups = variables.filter(variable => variable.value != "").group_by(variable => variable.value)
  groups.map((value, group) => Target { value, names: names_with_top_priority(group) })
}

fn names_with_top_priority(group: [Variable]) -> List<Text> {
  top = group.map(variable => variable.priority).max()
  Set.of(group.filter(variable => variable.priority == top).map(variable => variable.name)).keys()
}
