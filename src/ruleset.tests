import ./samples { mine, mine_json }

// The field at fault once the sample's JSON has been edited, whether a type or `mistake` finds it.
fn bad_field(from: Str, to: Str) -> Text? {
  rules = json.decode<Ruleset>(mine_json.replace(from, to)) catch e { return e.path }
  rules.mistake()?.field
}

expect mine().mistake() is none

test "each tile has one symbol of its own" {
  expect bad_field(`"symbol": "#"`, `"symbol": "."`) == "tiles[1].symbol"
  expect bad_field(`"#"`, each(`"?"`, `" "`, `""`, `"##"`, `"é"`)) == "tiles[1].symbol"
}

test "a rule's patterns are equally long, and have only tiles and wildcards" {
  expect bad_field(`"@C."`, `"@C"`) == "rules[1]"
  expect bad_field(`"@C."`, `"@X."`) == "rules[1].before"
  expect bad_field(`".@C"`, `".é"`) == "rules[1].after"
  expect bad_field(`"@C."`, `"@?."`) is none
}

test "there is a winning condition, and each sets a bound on a known tile" {
  expect bad_field(`{"tile": "G", "at_most": 0}`, "") == "win"
  expect bad_field(`"tile": "G"`, `"tile": "X"`) == "win[0].tile"
  expect bad_field(`"at_most": 0`, `"at_least": 0`) == "win[0]"
  expect bad_field(`"at_most": 0`, `"at_least": 2, "at_most": 1`) == "win[0].at_most"
  expect bad_field(`"at_most": 0`, `"at_least": 1, "at_most": 1`) is none
}
