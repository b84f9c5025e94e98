// How one merchant's use of one call on one day is stored.
import server/store
import ./feature { Name }

pub type Count = Int where it >= 0

// A row keeps its fields' counts in one of two shapes, and leaves the other empty, so read them
// with `count_of`. Both shapes are in saved data, under these names.
pub type DayUse {
  pub readonly count: Count,

  // The unpacked shape, for a row that's too wide to pack or that was saved before packing began.
  fields: Map<Name, Count> = Map(),

  // The packed shape, which most rows have: a name on each line, and the counts in the same order.
  // A report reads millions of rows, and building a Map for each would take most of its time.
  packed_names: Text = "",
  packed_counts: List<Count> = [],
}

pub DayUse is store.Row

// A packed row is searched name by name, once for each retired field, so 1,000 of each would take
// half a million comparisons a row. This limit keeps a search short, and still takes in a usual
// row. Either shape is read at any width, so saved data doesn't depend on it.
const max_packed_fields = 32

pub fn DayUse.new(count: Count, fields: Map<Name, Count>) -> DayUse {
  claim result.count == count and result.saved_count(none) == count
  claim every field: Name { result.saved_count(field) == (fields.get(field) else 0) }

  if fields.size > max_packed_fields { return DayUse { count, fields } }
  names = fields.keys()
  packed_names = names.join("\n")

  // Packing is safe only because a Name has no newline.
  prove every name in names { not name.bytes.has('\n') }

  // So the lines split back into the same names.
  prove if names.size > 0 {
    packed_names.bytes.parts('\n') == names.map(name => name.bytes)
  }

  DayUse { count, packed_names, packed_counts: fields.values() }
}

// The count that this row was given for the field, or 0. With no field, it's the whole call's.
pub spec fn DayUse.saved_count(self, field: Name?) -> Count {
  opaque

  name = field else return @count
  at = @packed_names.bytes.parts('\n').find(name.bytes) else return @fields.get(name) else 0
  @packed_counts.get(at) else 0
}

pub fn DayUse.count_of(self, field: Name?) -> Count {
  claim result == @saved_count(field)

  name = field else return @count
  for at, packed in @packed_names.split('\n') {
    if packed == name { return @packed_counts[at] }
  }

  @fields.get(name) else 0
}
