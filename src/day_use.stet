// How one merchant's use of one call on one day is stored.
import server/store
import ./feature { Name }

pub type Count = Int where it >= 0

// A report reads millions of these, and building a Map for each would take most of its time. So a
// row's fields are packed, with a name on each line and the counts in the same order. A row that's
// too wide to search that way keeps them in `fields`, and so does any that an older build saved.
pub type DayUse {
  pub readonly count: Count,
  fields: Map<Name, Count> = Map(),
  packed_names: Text = "",
  packed_counts: List<Count> = [],
}

pub DayUse is store.Row

const max_packed_fields = 32

pub fn DayUse.new(count: Count, fields: Map<Name, Count>) -> DayUse {
  claim result.count == count
  claim every field: Name { result.uses_of(field) == (fields.get(field) else 0) }

  if fields.size > max_packed_fields { return DayUse { count, fields } }
  names = fields.keys()
  packed_names = names.join("\n")
  prove every name in names { not name.bytes.has('\n') }
  prove if names.size > 0 {
    packed_names.bytes.parts('\n') == names.map(name => name.bytes)
  }

  DayUse { count, packed_names, packed_counts: fields.values() }
}

// The count that this row was given for the field, or 0.
pub spec fn DayUse.uses_of(self, field: Name) -> Count {
  opaque

  at = @packed_names.bytes.parts('\n').find(field.bytes) else return @fields.get(field) else 0
  @packed_counts.get(at) else 0
}

pub fn DayUse.count_of(self, field: Name) -> Count {
  claim result == @uses_of(field)

  for at, name in @packed_names.split('\n') {
    if name == field { return @packed_counts[at] }
  }

  @fields.get(field) else 0
}
