// The stored data, and the rules that every change to it has to follow.
import error
import json { Json }
import time { Date }
import server/private_rows { Private }
import server/saved_state { Tx }
import server/store
import ./access { Role }
import ./day_use { DayUse }
import ./feature { Feature, FeatureKey }
import ./replacements

pub type Guidance = Text where it.char_count() <= 4_000

// `replacement` and `alternatives` are as the team gave them. Show a notice instead.
pub data Retirement {
  feature: Feature,
  retires_on: Date,
  replacement: Feature,
  guidance: Guidance,
  alternatives: List<Feature> = [],
}

pub data RetirementIndexes { feature: store.Index<FeatureKey>, date: store.Index<Date> }

pub RetirementIndexes is store.Indexes<Text, Retirement> {
  fn add_keys(edit self, _id: Text, retirement: Retirement) {
    @feature.add_unique(retirement.feature.key())
    @date.add(retirement.retires_on)
  }
}

pub type Retirements = store.Table<Text, Retirement, store.InMemory, RetirementIndexes>

// Whether some or all of a day's usage has been uploaded.
pub type Coverage = partial | complete
pub Coverage is Json

pub data MerchantKey { hash: Text, issued_at: Moment }
pub data KeyIndexes { hash: store.Index<Text> }

pub KeyIndexes is store.Indexes<(Text, Text), MerchantKey> {
  fn add_keys(edit self, _id: (Text, Text), key: MerchantKey) { @hash.add_unique(key.hash) }
}

pub type Side = merchant | team
pub Side is Json

pub type MessageText = Text
  where not it.is_blank() and it.char_count() <= 4_000, "must have 1 to 4000 characters"

// `author` is the caller's id, which is kept as a record and isn't shown.
pub data Message { from: Side, author: Text, text: MessageText, sent_at: Moment }

pub data Thread {
  feature: Feature,
  message_count: Int,
  last_from: Side,
  last_sent_at: Moment,

  // Use `waiting_since` instead, since a thread that was saved without this may be waiting too.
  first_unanswered_at: Moment? = none,
}

// The thread's place in the queue of questions, or none if the team wrote last.
pub fn Thread.waiting_since(self) -> Moment? {
  if @last_from is :merchant { @first_unanswered_at else @last_sent_at } else { none }
}

spec fn place_in_queue(threads: Threads, key: (Text, Text)) -> Moment? {
  stored = try threads.row(key)
  (try stored.read(private_rows.read_as(stored.owner))).waiting_since()
}

pub data ThreadIndexes { unanswered: store.Index<Moment> }

pub ThreadIndexes is store.Indexes<(Text, Text), Private<Thread>> {
  fn add_keys(edit self, _key: (Text, Text), stored: Private<Thread>) {
    thread = stored.read_for_index(@unanswered)
    if thread.waiting_since() is some(since) { @unanswered.add(since) }
  }
}

pub type Threads = store.Table<(Text, Text), Private<Thread>, store.InMemory, ThreadIndexes>

pub type State {
  pub retirements: Retirements = store.Table(),

  // By call, merchant and day, with no row if they didn't call it. This has the calls that aren't
  // being retired too, since a rhythm has to be known on the day that a retirement is posted.
  pub usage: store.Table<(Text, Text, Date), Private<DayUse>, store.OnDisk> = store.Table(),
  pub days: store.Table<Date, Coverage> = store.Table(),

  // By merchant and id.
  pub keys: store.Table<(Text, Text), MerchantKey, store.InMemory, KeyIndexes> = store.Table(),

  // By merchant and retirement, and for a message, its place in the thread.
  pub threads: Threads = store.Table(),
  pub messages: store.Table<(Text, Text, Int), Private<Message>, store.OnDisk> = store.Table(),
}

pub State is store.Tables

pub proof fn starts_with_no_circle() { claim replacements.has_no_circle(State {}.retirements) }

pub const database = saved_state.Database<State>.new()

pub State is saved_state.Stored {
  // A key may be revoked while a request that used it is still running.
  fn check_caller(self, user: saved_state.AppUser, _now: Moment) {
    if user.key_hash is some(hash) and @keys.find(it => it.hash, hash) is none {
      fail error.new(401, code: "key_revoked")
    }
  }

  // These guard every change, and are proved for every route, including any that's added later.
  fn rules(before: State, after: State, edit tx: Tx) {
    // A new table won't compile until it's listed here.
    State { retirements, usage, days, keys, threads, messages } = after

    is_team = tx.role == Role.team.rank
    team_retires = retirements.all_changes(before.retirements, (_, _, _) => is_team)
    kept_team_retires = tx.keeps_rule("only the team changes retirements", team_retires)
    proved require kept_team_retires

    team_issues_keys = keys.all_changes(before.keys, (_, _, _) => is_team)
    kept_team_issues_keys = tx.keeps_rule("only the team changes keys", team_issues_keys)
    proved require kept_team_issues_keys

    // Giving a retirement another feature counts as setting its replacement.
    replacements_stay = retirements.all_new_values(
      before.retirements,
      retirement => (retirement.feature, retirement.replacement),
      ((_, replacement)) => not replacements.is_retired(retirements, replacement),
    )
    kept_replacements_stay =
      tx.keeps_rule("a replacement is staying when it's set", replacements_stay)
    proved require kept_replacements_stay

    // Otherwise a withdrawal could bring back the old replacement, beside words about another.
    guidance_has_target = retirements.all_new_values(
      before.retirements,
      retirement => (retirement.guidance, retirement.replacement),
      ((guidance, replacement)) => {
        guidance.is_empty() or not replacements.is_retired(retirements, replacement)
      },
    )
    kept_guidance_has_target = tx.keeps_rule(
      "guidance is only written for a replacement that's staying",
      guidance_has_target,
    )
    proved require kept_guidance_has_target

    // So every chain of replacements ends. Only the tests that break a rule on purpose skip this.
    if not tx.skips_proof {
      proof replacements.no_circle_forms(before.retirements, retirements)
      proved require if replacements.has_no_circle(before.retirements) {
        replacements.has_no_circle(retirements)
      }
    }

    is_collector = tx.role == Role.collector.rank
    today = time.date(tx.now)
    usage_is_sound = usage.all_changes(before.usage, ((_, merchant, day), _, row) => {
      is_collector and day <= today and (row is none or row?.owner == merchant)
    })

    kept_usage_is_sound =
      tx.keeps_rule("only the collector changes usage, of days that have begun", usage_is_sound)
    proved require kept_usage_is_sound

    days_are_sound = days.all_changes(before.days, (day, was, coverage) => {
      is_collector and (coverage != :complete or (was is not none and day < today))
    })

    kept_days_are_sound = tx.keeps_rule(
      "only the collector completes a day, once it has data and is over",
      days_are_sound,
    )
    proved require kept_days_are_sound

    threads_are_private = threads.all_changes(before.threads, ((merchant, _), _, row) => {
      (is_team or tx.user_id == Role.merchant.caller_id(merchant)) and row?.owner == merchant
    })

    kept_threads_are_private =
      tx.keeps_rule("only its merchant and the team add to a thread", threads_are_private)
    proved require kept_threads_are_private

    // A thread joins the queue at the time of its change, and keeps that place while it waits. A
    // rule can't open a merchant's row as it runs, so this one is only proved.
    if not tx.skips_proof {
      proved require every key: (Text, Text) {
        if place_in_queue(threads, key) is some(since) {
          since == (place_in_queue(before.threads, key) else tx.now)
        }
      }
    }

    messages_are_private = messages.all_changes(before.messages, ((merchant, _, _), was, row) => {
      (is_team or tx.user_id == Role.merchant.caller_id(merchant))
        and row?.owner == merchant
        and was is none
    })

    kept_messages_are_private = tx.keeps_rule(
      "only its merchant and the team add a message, which then stays",
      messages_are_private,
    )
    proved require kept_messages_are_private
  }
}
