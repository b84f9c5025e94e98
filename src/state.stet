// The stored data, and the rules that every change to it has to follow.
part rules

import error
import json { Json }
import time { Date }
import server/private_rows { Private }
import server/saved_state { Tx }
import server/store
import ./access
import ./day_use { DayUse }
import ./feature { Feature, FeatureKey }
import ./replacements

pub type Guidance = Text where it.char_count() <= 4_000

// `replacement` and `alternatives` are as the team gave them. Show a notice instead.
pub data Retirement {
  feature: Feature,
  retires_on: Date,
  replacement: Feature,
  guidance: Guidance,
  alternatives: List<Feature> = [],
}

pub data RetirementIndexes { feature: store.Index<FeatureKey>, date: store.Index<Date> }

pub RetirementIndexes is store.Indexes<Text, Retirement> {
  fn add_keys(edit self, _id: Text, retirement: Retirement) {
    @feature.add_unique(retirement.feature.key())
    @date.add(retirement.retires_on)
  }
}

pub type Retirements = store.Table<Text, Retirement, store.InMemory, RetirementIndexes>

// Whether some or all of a day's usage has been uploaded.
pub type Coverage = partial | complete
pub Coverage is Json

pub data MerchantKey { hash: Text, issued_at: Moment }
pub data KeyIndexes { hash: store.Index<Text> }

pub KeyIndexes is store.Indexes<(Text, Text), MerchantKey> {
  fn add_keys(edit self, _id: (Text, Text), key: MerchantKey) { @hash.add_unique(key.hash) }
}

pub type Side = merchant | team
pub Side is Json

pub type MessageText = Text
  where not it.is_blank() and it.char_count() <= 4_000, "must have 1 to 4000 characters"

// `author` is the caller's id, which is kept as a record and isn't shown.
pub data Message { from: Side, author: Text, text: MessageText, sent_at: Moment }

pub data Thread {
  feature: Feature,
  message_count: Int,
  last_from: Side,
  last_sent_at: Moment,

  // Use `waiting_since` instead, since a thread that was saved without this may be waiting too.
  first_unanswered_at: Moment? = none,
}

// The thread's place in the queue of questions, or none if the team wrote last.
pub fn Thread.waiting_since(self) -> Moment? {
  if @last_from is :merchant { @first_unanswered_at else @last_sent_at } else { none }
}

pub data ThreadIndexes { unanswered: store.Index<Moment> }

pub ThreadIndexes is store.Indexes<(Text, Text), Private<Thread>> {
  fn add_keys(edit self, _key: (Text, Text), stored: Private<Thread>) {
    thread = stored.read_for_index(@unanswered)
    if thread.waiting_since() is some(since) { @unanswered.add(since) }
  }
}

pub type Threads = store.Table<(Text, Text), Private<Thread>, store.InMemory, ThreadIndexes>

pub type State {
  pub retirements: Retirements = store.Table(),

  // By call, merchant and day, with no row if they didn't call it. This has the calls that aren't
  // being retired too, since a rhythm has to be known on the day that a retirement is posted.
  pub usage: store.Table<(Text, Text, Date), Private<DayUse>, store.OnDisk> = store.Table(),
  pub days: store.Table<Date, Coverage> = store.Table(),

  // By merchant and id.
  pub keys: store.Table<(Text, Text), MerchantKey, store.InMemory, KeyIndexes> = store.Table(),

  // By merchant and retirement, and for a message, its place in the thread.
  pub threads: Threads = store.Table(),
  pub messages: store.Table<(Text, Text, Int), Private<Message>, store.OnDisk> = store.Table(),
}

pub State is store.Tables

pub proof fn starts_with_no_circle() { claim replacements.has_no_circle(State {}.retirements) }

pub const database = saved_state.Database<State>.new()

pub State is saved_state.Stored {
  // A key may be revoked while a request that used it is still running.
  fn check_caller(self, user: saved_state.AppUser, _now: Moment) {
    if user.key_hash is some(hash) and @keys.find(it => it.hash, hash) is none {
      fail error.new(401, code: "key_revoked")
    }
  }

  // These guard every change, and are proved for every route, including any that's added later.
  fn rules(before: State, after: State, edit tx: Tx) {
    // A new table won't compile until it's listed here.
    State { retirements, usage: _, days: _, keys: _, threads, messages: _ } = after

    kept_retirements =
      tx.keeps_rule("only the team changes retirements", only_team_retires(before, after, tx))
    proved require kept_retirements

    kept_keys =
      tx.keeps_rule("only the team changes keys", only_team_issues_keys(before, after, tx))
    proved require kept_keys

    kept_replacements =
      tx.keeps_rule("a replacement is staying when it's set", new_replacements_stay(before, after))
    proved require kept_replacements

    kept_guidance = tx.keeps_rule(
      "guidance is only written for a replacement that's staying",
      replacements_with_new_guidance_stay(before, after),
    )
    proved require kept_guidance

    kept_usage = tx.keeps_rule(
      "only the collector changes usage, of days that have begun",
      usage_is_sound(before, after, tx),
    )
    proved require kept_usage

    kept_days = tx.keeps_rule(
      "only the collector completes a day, once it has data and is over",
      days_are_sound(before, after, tx),
    )
    proved require kept_days

    kept_threads = tx.keeps_rule(
      "only its merchant and the team add to a thread",
      threads_are_private(before, after, tx),
    )
    proved require kept_threads

    kept_messages = tx.keeps_rule(
      "only its merchant and the team add a message, which then stays",
      messages_are_private(before, after, tx),
    )
    proved require kept_messages

    // These two are only proved, and the tests that break a rule on purpose skip them.
    if not tx.skips_proof {
      // Every chain of replacements still ends.
      proof replacements.no_circle_forms(before.retirements, retirements)
      proved require if replacements.has_no_circle(before.retirements) {
        replacements.has_no_circle(retirements)
      }

      proved require keeps_places_in_queue(before.threads, threads, tx.now)
    }
  }
}
