import random
import ./generated { random_request, random_schedule, with_skins }
import ./plan { Request }
import ./planner { plan_set }
import ./samples { sample }
import ./schedule { Schedule }

// A ply that's given as just a kind is whole. The plies are named by their places, from 1.
fn found(plies: Str) -> Text {
  var statements = List<Text>()
  for i, ply in plies.split_text("; ").filter(ply => not ply.is_empty()) {
    statements.push("ply {i + 1} {ply} {if ply.has(' ') { "" } else { "0..10000 locked" }}")
  }

  layup = sample(statements.join("; "))
  [inner_skin(layup), cover(layup)].map(skin => skin.map(ply => copy ply.id).join("")).join("|")
}

test "the cover is the unbroken run of whole plies at the end" {
  expect found("UD/0 0..50; BX/45; UD/0 0..500; UD/0; BX/45") == "|45"
  expect found("BX/45; BX/45; BX/45 {each("0..10000", "1..10000 locked", "0..9999 locked")}") == "|"
}

test "if every ply is whole the cover is the last one, unless that's the only one" {
  expect found("BX/45; BX/-45; BX/45") == "12|3"
  expect found("UD/0; BX/45") == "|2"
  expect found(each("BX/45", "")) == "|"
}

test "the inner skin is the unbroken run of whole plies of the cover's fabrics, at the start" {
  expect found("BX/0; UD/0; BX/45; UD/0 0..50; BX/45") == "1|5"
  expect found("BX/0; UD/0; BX/45; UD/0 0..50; UD/90; BX/45") == "123|56"
  expect found("BX/45 {each("0..10000", "0..9999 locked")}; BX/45; UD/0 0..50; BX/45") == "|4"
}

// Gives each skin a fabric name of its own, or else one that it shares with skins of its fabric.
fn with_skins_renamed(before: Schedule, is_name_shared: Bool) -> Schedule {
  skins = inner_skin(before.layup) + cover(before.layup)
  var renamed = copy before
  for edit ply in renamed.layup.plies {
    if skins.has(ply) {
      ply.kind.fabric.name += if is_name_shared { "-skin" } else { "-{ply.id}" }
    }
  }

  renamed
}

// All that an edit decides, apart from the fabrics of plies that were there before.
fn outcome(before: Schedule, request: Request) -> Text {
  planned = plan_set(before, request) catch refusal { return "{refusal}" }
  old_ids = before.layup.plies.map(ply => copy ply.id)
  rows = planned.plies.map(ply => {
    "{ply.id} {ply.span} {if old_ids.has(ply.id) { "" } else { "{ply.kind}" }}"
  })

  "{rows} {planned.split_from}"
}

test "an edit is the same as if the skins had fabric names of their own" (
  seed: u64,
  is_kept_sound: Bool,
  is_name_shared: Bool,
) {
  var rng = random.new(seed)
  before = schedule.parse(with_skins(edit rng, random_schedule(edit rng, is_kept_sound)))
  renamed = with_skins_renamed(before, is_name_shared)
  for _ in 0..4 {
    request = random_request(edit rng)
    expect outcome(before, request) == outcome(renamed, request)
  }
}
