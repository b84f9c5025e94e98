// A slow, plain model of a merchant's feed, written from README.md. It shares no code with the
// server.
import json { Json }
import time { Date }

pub data Model {
  // The field that was sent, or "" for none, by merchant and day. There's only one call.
  sent: Map<(Text, Date), Text> = Map(),
  complete: Set<Date> = Set(),
}

pub fn later(day: Date, days: Int) -> Date { day.plus_days(days) else panic("that's too far") }

fn is_near_turn_of_month(day: Date) -> Bool { later(day, -3).month != later(day, 4).month }

pub data Item is Json { status: Text, awaits_month_end: Bool }

// Returns none if the merchant should have no item. `field` is none for the whole call.
pub fn Model.item(self, merchant: Str, field: Str?) -> Item? {
  var uses = List<Date>()
  for (who, day), sent in @sent {
    if who == merchant and (field is none or field == sent) { uses.push(day) }
  }

  uses.sort()
  last = try uses.last()
  var longest = 0, recent = 0
  for i in 1..uses.size {
    gap = uses[i - 1].through(uses[i]).size - 2
    longest = max(longest, gap)
    if later(uses[i], 62) >= last { recent = max(recent, gap) }
  }

  if later(uses[0], 30) >= last { longest = max(longest, 30) }
  is_monthly = uses.count(day => is_near_turn_of_month(day))
    > uses.count(day => not is_near_turn_of_month(day))
  if is_monthly { recent = max(recent, 30) }

  silent = @complete.filter(day => day > last)
  had_month_end = silent.any(
    day => day.day == 1 and later(day, -4).through(later(day, 2)).all(near => silent.has(near))
  )
  awaits_month_end = uses.any(day => is_near_turn_of_month(day)) and not had_month_end
  if silent.size >= longest + 7 and not awaits_month_end {
    return Item { status: "finished", awaits_month_end }
  }

  Item { status: if silent.size > recent { "fading" } else { "open" }, awaits_month_end }
}
