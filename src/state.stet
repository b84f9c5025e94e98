// The stored data, and the rules that every change to it has to follow.
import time { Date }
import server/saved_state { Tx }
import server/store
import ./access { Role }
import ./feature { Feature, FeatureKey }
import ./replacements

pub type Guidance = Text where it.char_count() <= 4_000

// `replacement` is as it was posted. Show `replacements.recommendation` instead.
pub data Retirement { feature: Feature, retires_on: Date, replacement: Feature, guidance: Guidance }

pub data RetirementIndexes { feature: store.Index<FeatureKey>, date: store.Index<Date> }

pub RetirementIndexes is store.Indexes<Text, Retirement> {
  fn add_keys(edit self, _id: Text, retirement: Retirement) {
    @feature.add_unique(retirement.feature.key())
    @date.add(retirement.retires_on)
  }
}

pub type Retirements = store.Table<Text, Retirement, store.InMemory, RetirementIndexes>

pub type State { pub retirements: Retirements = store.Table() }
pub State is store.Tables

pub const database = saved_state.Database<State>.new()

pub State is saved_state.Stored {
  fn rules(before: State, after: State, edit tx: Tx) {
    State { retirements } = after  // A new table won't compile until it's listed here.

    is_team = tx.role == Role.team.rank
    tx.guard_rule(
      "only the team changes retirements",
      retirements.all_changes(before.retirements, (_, _, _) => is_team),
    )

    replacements_stay = retirements.all_new_values(
      before.retirements,
      retirement => retirement.replacement,
      replacement => replacements.retirement_of(retirements, replacement) is none,
    )
    tx.guard_rule("a replacement is staying when it's set", replacements_stay)
  }
}
