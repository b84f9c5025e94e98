// What to recommend in place of a retired feature.
import ./feature { Feature }
import ./state { Retirement, Retirements }

// Retiring a whole call retires each of its fields too.
spec fn retires(retirement: Retirement, feature: Feature) -> Bool {
  retirement.feature.call == feature.call
    and (retirement.feature.field is none or retirement.feature.field == feature.field)
}

pub spec fn is_staying(retirements: Retirements, feature: Feature) -> Bool {
  every id: Text {
    if retirements.row(id) is some(retirement) { not retires(retirement, feature) }
  }
}

// Returns the retirement that takes this feature away. A field's own comes before its call's.
pub fn retirement_of(retirements: Retirements, feature: Feature) -> Retirement? {
  claim if result is none { is_staying(retirements, feature) }
  claim if result is some(found) { retires(found, feature) }

  (_, found) = try (retirements.find(it => it.feature, feature.key())
    else retirements.find(it => it.feature, Feature { call: feature.call }.key()))
  found
}

// The replacement that was posted may since have been retired too, so this follows the chain to
// its end. The chain isn't saved, so correcting one link corrects all that lead through it.
pub fn recommendation(retirements: Retirements, retirement: Retirement) -> Feature {
  claim is_staying(retirements, result)
  claim if is_staying(retirements, retirement.replacement) { result == retirement.replacement }

  var candidate = retirement.replacement
  for _ in 0..=retirements.size() {
    next = retirement_of(retirements, candidate) else return candidate
    candidate = next.replacement
  }

  // `State.rules` only lets a replacement be set while it's staying, so each link of a chain was
  // set later than the one before it.
  panic("replacements form a circle")
}
