import ./samples { sample }

// A ply that's given as just a kind is whole. The plies are named by their places, from 1.
fn found(plies: Str) -> Text {
  var statements = List<Text>()
  for i, ply in plies.split_text("; ").filter(ply => not ply.is_empty()) {
    statements.push("ply {i + 1} {ply} {if ply.has(' ') { "" } else { "0..10000 locked" }}")
  }

  layup = sample(statements.join("; "))
  [inner_skin(layup), cover(layup)].map(skin => skin.map(ply => copy ply.id).join("")).join("|")
}

test "the cover is the unbroken run of whole plies at the end" {
  expect found("UD/0 0..50; BX/45; UD/0 0..500; UD/0; BX/45") == "|45"
  expect found("BX/45; BX/45; BX/45 {each("0..10000", "1..10000 locked", "0..9999 locked")}") == "|"
}

test "if every ply is whole the cover is the last one, unless that's the only one" {
  expect found("BX/45; BX/-45; BX/45") == "12|3"
  expect found("UD/0; BX/45") == "|2"
  expect found(each("BX/45", "")) == "|"
}

test "the inner skin is the unbroken run of whole plies of the cover's fabrics, at the start" {
  expect found("BX/0; UD/0; BX/45; UD/0 0..50; BX/45") == "1|5"
  expect found("BX/0; UD/0; BX/45; UD/0 0..50; UD/90; BX/45") == "123|56"
  expect found("BX/45 {each("0..10000", "0..9999 locked")}; BX/45; UD/0 0..50; BX/45") == "|4"
}
