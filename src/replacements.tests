import time { Date }
import server/store
import ./scenes/requests { feature_named }

fn post(edit retirements: Retirements, name: Str, replacement: Str) {
  retirements.put(name, Retirement {
    feature: feature_named(name),
    retires_on: Date { year: 2027, month: 9, day: 1 },
    replacement: feature_named(replacement),
    guidance: "",
  })
}

// Posts each retirement in turn, and returns what's then recommended for the first.
fn recommended_after(posts: [(Str, Str)]) -> Feature {
  var retirements: Retirements = store.Table()
  for (name, replacement) in posts { post(edit retirements, name, replacement) }
  recommendation(retirements, retirements.get(posts[0].0) else panic("it was just posted"))
}

expect recommended_after([("a", "b")]) == feature_named("b")
expect recommended_after([("a", "b"), ("b", "c"), ("c", "d")]) == feature_named("d")

test "a field goes with its call, but a call outlives its field" {
  expect recommended_after([("a", "b.x"), ("b", "c")]) == feature_named("c")
  expect recommended_after([("a", "b"), ("b.x", "c")]) == feature_named("b")
}

test "a field's own replacement comes before its call's" {
  expect recommended_after([("a", "b.x"), ("b", "c"), ("b.x", "c.y")]) == feature_named("c.y")
}

type Sample = a | a_x | b | b_x | c | c_x
type Step = set(Sample, Sample) | withdraw(Sample)

fn Sample.text(self) -> Text { @name.replace("_", ".") }

test "chains end, as long as each replacement was staying when it was set" (steps: List<Step>) {
  var retirements: Retirements = store.Table()
  for step in steps {
    match step {
      :set(feature, replacement) => {
        var edited = copy retirements
        post(edit edited, feature.text(), replacement.text())
        if retirement_of(edited, feature_named(replacement.text())) is none { retirements = edited }
      }
      :withdraw(feature) => retirements.remove(feature.text())
    }

    for retirement in retirements.all().values() {
      Feature { call, field } = recommendation(retirements, retirement)
      expect not retirements.has(call) and not retirements.has("{call}.{field else ""}")
    }
  }
}
