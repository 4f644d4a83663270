// A template, and what's reported about it.

import ./doubts { Doubt }
import ./places { Place, encloses }

// Each list is in the order of the original text, which its places refer to.
pub data Template {
  text: Text,
  replacements: List<Replacement>,
  ambiguities: List<Ambiguity>,
  passed_over: List<PassedOver>,
}

// Returns the replacements that could be coincidences, for a person to check.
pub fn Template.coincidences(self) -> List<Replacement> {
  @replacements.filter(replacement => not replacement.doubts.is_empty())
}

// The bytes of the original text that were replaced without being chosen, or reported as ties.
pub spec fn Template.covered(self) -> Int {
  picked_bytes(@replacements) + @ambiguities.sum(tie => tie.place.end - tie.place.start)
}

pub spec fn picked_bytes(replacements: [Replacement]) -> Int {
  replacements.sum(replaced => if replaced.is_chosen {
    0
  } else {
    replaced.place.end - replaced.place.start
  })
}

// Whether a span is a replacement or a tie, or lies wholly inside one.
pub spec fn Template.accounts_for(self, start: Int, end: Int) -> Bool {
  is_inside_any(start, end, @replacements, @ambiguities)
}

pub spec fn is_inside_any(
  start: Int,
  end: Int,
  replacements: [Replacement],
  ties: [Ambiguity],
) -> Bool {
  (any replaced in replacements { encloses(replaced.place, start, end) })
    or any tie in ties { encloses(tie.place, start, end) }
}

pub spec fn Template.is_in_order(self) -> Bool {
  are_in_order(@replacements) and are_ties_in_order(@ambiguities)
}

pub spec fn are_in_order(replacements: [Replacement]) -> Bool {
  every j in 0..replacements.size {
    replacements[j].place.start < replacements[j].place.end
      and every i in 0..j { replacements[i].place.end <= replacements[j].place.start }
  }
}

pub spec fn are_ties_in_order(ties: [Ambiguity]) -> Bool {
  every j in 0..ties.size {
    ties[j].place.start < ties[j].place.end
      and every i in 0..j { ties[i].place.end <= ties[j].place.start }
  }
}

// A value that became a reference to `name`. One that the caller chose has no doubts.
pub data Replacement { name: Text, place: Place, doubts: List<Doubt>, is_chosen: Bool = false }

// A value that was left literal, because all of `names` have it and none of them has priority.
pub data Ambiguity { names: List<Text>, place: Place }

// A value that's written out, but isn't a replacement or a tie, or wholly inside one. `names` share
// the top priority for it. These places may overlap each other, and those of the other lists.
pub data PassedOver { names: List<Text>, place: Place }
