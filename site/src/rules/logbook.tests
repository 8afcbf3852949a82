import ./samples { kept_expedition }

fn reopened(text: Str) -> Expedition? { (try json.try_decode<Logbook>(text)).replay(Expedition(7)) }

test "an expedition that was kept by an earlier page still opens" {
  trip = reopened(kept_expedition) else panic("it was refused")
  expect trip.next_dive() == :gloom and trip.breaths_left() == 20
  expect trip.leg(:glow).round.total() == 70 and trip.leg(:gloom).round.lamps_left() == 2
  expect reopened(kept_expedition.replace(`"breaths":6`, `"breaths":26`))?.breaths_left() == 0
}

test "if any of it is damaged or breaks a rule, all of it is refused" {
  (right, wrong) = each(
    (`"breaths":6`, `"breaths":27`),
    (`"breaths":4`, `"breaths":31`),
    (`"breaths":4`, `"breaths":-1`),
    (`"breaths":4`, `"breaths":4.5`),
    (`,"breaths":4`, ""),
    (`"breaths":0`, `"breaths":1`),
    (`"abyss":{"moves":{"lamps":[]`, `"abyss":{"moves":{"lamps":[3]`),
    (`"is_revealed":true`, `"is_revealed":false`),
    (`"lamps":[3]`, `"lamps":[3,3]`),
    (`"accused":4`, `"accused":24`),
    (`"abyss"`, `"trench"`),
    ("}}", "}"),
  )
  expect kept_expedition.contains(right) and reopened(kept_expedition.replace(right, wrong)) is none
}
