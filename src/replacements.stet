// When a retired feature goes, and what to recommend in its place.
import time { Date }
import ./feature { Feature }
import ./state { Retirement, Retirements }

// Retiring a whole call retires each of its fields too.
spec fn retires(retirement: Retirement, feature: Feature) -> Bool {
  retirement.feature.call == feature.call
    and (retirement.feature.field is none or retirement.feature.field == feature.field)
}

pub spec fn is_staying(retirements: Retirements, feature: Feature) -> Bool {
  every id: Text {
    if retirements.row(id) is some(retirement) { not retires(retirement, feature) }
  }
}

// Returns the retirement that takes this feature away, and its id. A field's own comes before its
// call's.
pub fn retirement_of(retirements: Retirements, feature: Feature) -> (Text, Retirement)? {
  claim if result is none { is_staying(retirements, feature) }
  claim if result is some((id, found)) { retires(found, feature) and retirements.row(id) == found }

  retirements.find(it => it.feature, feature.key())
    else retirements.find(it => it.feature, Feature { call: feature.call }.key())
}

pub fn is_retired(retirements: Retirements, feature: Feature) -> Bool {
  claim result == not is_staying(retirements, feature)

  retirement_of(retirements, feature) is not none
}

// If this is a field's retirement and `id` is its whole call's, returns the call's date.
pub spec fn date_of_call(retirements: Retirements, retirement: Retirement, id: Str) -> Date? {
  whole = try retirements.row(id)
  Feature { call, field } = retirement.feature
  if field is not none and whole.feature == Feature { call } { whole.retires_on } else { none }
}

// The day is the retirement's own, or its whole call's if that's earlier.
pub spec fn is_due_on(day: Date, retirements: Retirements, retirement: Retirement) -> Bool {
  day <= retirement.retires_on
    and every id: Text {
      if date_of_call(retirements, retirement, id) is some(gone_on) { day <= gone_on }
    }
    and (day == retirement.retires_on
      or any id: Text { date_of_call(retirements, retirement, id) == day })
}

// The day on which the retired feature is gone. It isn't saved, so it follows the call's at once.
pub fn due_on(retirements: Retirements, retirement: Retirement) -> Date {
  claim is_due_on(result, retirements, retirement)

  Feature { call, field } = retirement.feature
  if field is not none and retirement_of(retirements, Feature { call }) is some((_, whole)) {
    return min(retirement.retires_on, whole.retires_on)
  }

  retirement.retires_on
}

spec fn is_retired_by_one_of(
  ids: SpecSet<Text>,
  retirements: Retirements,
  feature: Feature,
) -> Bool {
  any id: Text {
    ids.has(id) and retirements.row(id) is some(retirement) and retires(retirement, feature)
  }
}

// Each of these retirements names a replacement that one of them retires, so a chain could go
// round them forever.
spec fn is_circle(ids: SpecSet<Text>, retirements: Retirements) -> Bool {
  (any id: Text { ids.has(id) }) and every id: Text {
    if ids.has(id) {
      retirements.row(id) is some(retirement)
        and is_retired_by_one_of(ids, retirements, retirement.replacement)
    }
  }
}

// `State.rules` proves that every change keeps this true.
pub spec fn has_no_circle(retirements: Retirements) -> Bool {
  every ids: SpecSet<Text> { not is_circle(ids, retirements) }
}

// A change can't close a circle if each link that it sets leads to a feature that's staying, since
// every link of the circle would then be an old one.
pub proof fn no_circle_forms(before: Retirements, after: Retirements) {
  claim if has_no_circle(before) and every id: Text { is_old_or_last_link(id, before, after) } {
    has_no_circle(after)
  }
}

spec fn is_old_or_last_link(id: Str, before: Retirements, after: Retirements) -> Bool {
  now = after.row(id) else return true
  is_staying(after, now.replacement)
    or (before.row(id) is some(was)
      and was.feature == now.feature
      and was.replacement == now.replacement)
}

// Follows replacements from this feature to one that's staying.
fn end_of_chain(retirements: Retirements, start: Feature) -> Feature? {
  claim if has_no_circle(retirements) { result is not none }
  claim if result is some(end) { is_staying(retirements, end) }
  claim if is_staying(retirements, start) { result == start }

  var candidate = start
  spec var passed = SpecSet<Text>()
  for step in 0..retirements.size() + 1 {
    invariant if is_staying(retirements, start) { candidate == start and step == 0 }
    invariant if has_no_circle(retirements) { passed.size() == step }
    invariant every id: Text {
      if passed.has(id) {
        retirements.row(id) is some(retirement)
          and (retirement.replacement == candidate
            or is_retired_by_one_of(passed, retirements, retirement.replacement))
      }
    }

    (id, next) = retirement_of(retirements, candidate) else return candidate

    // Without a circle no retirement is passed twice, so the loop can't outlast the table.
    prove if passed.has(id) { is_circle(passed, retirements) }
    spec passed = passed.with_key(id)
    candidate = next.replacement
  }

  proof pigeonhole(passed.keys(), id => id, retirements.contents().keys())
  none
}

// The replacement that was posted may since have been retired too, so this follows the chain to
// its end. The chain isn't saved, so correcting one link corrects all that lead through it.
pub fn recommendation(retirements: Retirements, retirement: Retirement) -> Feature {
  claim is_staying(retirements, result)
  claim if is_staying(retirements, retirement.replacement) { result == retirement.replacement }

  end_of_chain(retirements, retirement.replacement) else panic("replacements form a circle")
}
