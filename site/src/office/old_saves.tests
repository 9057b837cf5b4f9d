// Quarters that earlier releases saved. They're typed by hand, so that a change to a save's names
// shows. The expected figures were taken from the program as it was then.
import json
import ./diary { Diary, Note }
import ./holds
import ./office { Office }
import ./payouts
import ./samples { asked }

const decisions = """
  [
    \{"day": 0, "decision": \{"pay_anyway": \{"order": 94, "entry": 1}}},
    \{"day": 3, "decision": \{"assign": ["laredo", "ben", 0]}},
    \{"day": 20, "decision": \{"call_below": 80}},
    \{"day": 25, "decision": \{"set_urgent": [\{"order": 64, "entry": 1}, true]}},
    \{"day": 40, "decision": \{"tolerate": \{"price": 10, "quantity": 15}}}
  ]
  """

fn mix(edit digest: Int, text: Str) {
  for byte in text.bytes { digest = (digest * 257 + Int(byte)) % 1_000_000_007 }
}

fn mix_verdicts(edit digest: Int, seen: Office) {
  for hold in holds.all(seen) {
    // The digests were taken when this cause had another name.
    cause = if hold.cause == :copy { "duplicate" } else { hold.cause.name }
    mix(edit digest, "{hold.number} {cause} {hold.needs_call};")
  }
}

fn mix_calls(edit digest: Int, seen: Office) {
  for call in seen.calls {
    found = match asked(call).finding {
      :hurried => "hurried"
      :found_lost => "found"
      :corrected(saved) => "{saved}"
      :canceled => "canceled"
    }

    place = asked(call).place
    mix(edit digest, "{call.day} {call.clerk.name} {place.order} {place.entry} {found};")
  }
}

fn mix_settlements(edit digest: Int, seen: Office) {
  for place in seen.books.places_where(entry => not entry.is_held()) {
    payout = payouts.payout_on(seen, place) else panic("a settled invoice has a payout")
    mix(edit digest, "{place.order} {place.entry} {payout.day} {payout.settled} {payout.earned};")
  }
}

// These are from before there were late fees or statement calls.
test "an old save has the same verdicts, calls, settlements, discounts and overpayments" {
  (seed, notes, expected) = each(
    (2, "[]", (54429140, 1020662, 30028)),
    (6, "[]", (416251968, 1154691, 36958)),
    (2, decisions, (359547014, 279592, 512714)),
    (218, decisions, (807927946, 278575, 509729)),
  )

  played = json.decode<Diary>(`{"today": 65, "seed": ` + "{seed}, \"notes\": {notes}}").replay()
  var digest = 0
  mix_verdicts(edit digest, played.office)
  mix_calls(edit digest, played.office)
  mix_settlements(edit digest, played.office)
  expect (digest, played.costs().missed, played.costs().overpaid()) == expected
}

// These figures are from the release that had late fees and statement calls, but no "Accept
// prices".
test "a save with statement calls has the same verdicts, settlements and costs" {
  (seed, expected) =
    each((2, (990403763, 374970, 507064, 96707)), (218, (299917556, 433886, 513445, 115619)))
  notes = decisions.replace("[\n", `[{"day": 22, "decision": {"give_statements": "ben"}},`)
  played = json.decode<Diary>(`{"today": 65, "seed": ` + "{seed}, \"notes\": {notes}}").replay()
  expect played.office.calls.any(call => call.topic is :statement(_, _))

  var digest = 0
  mix_verdicts(edit digest, played.office)
  mix_settlements(edit digest, played.office)
  costs = played.costs()
  expect (digest, costs.missed, costs.overpaid(), costs.late_fees) == expected
}

test "a save with accepted prices is read as it was written, and so is one with no notes" {
  text =
    `{"seed": 2, "today": 64, "notes": [{"day": 30, "decision": {"accept_prices": "dunmore"}}]}`
  expect json.decode<Diary>(text)
    == Diary { seed: 2, today: 64, notes: [Note { day: 30, decision: :accept_prices(:dunmore) }] }
  expect json.decode<Diary>(`{"seed": 6, "today": 4}`) == Diary { seed: 6, today: 4 }
}
