import ./helpers/samples { rover, rover_json }

// Returns why the example is refused once a part of it has been replaced.
fn refusal(part: Str, replacement: Str) -> Text {
  _ = parse(rover_json.replace(part, replacement)) catch e { return e.reason }
  "accepted"
}

test "a zone spans the whole travel of a joint that it doesn't name" {
  arm = parse(rover_json)
  expect arm.joints[1]
    == Joint { name: "elbow", limits: Range { low: -600, high: 900 }, switch: 0, speed: 600 }
  expect arm.zones.size == 3
  expect arm.zones[0].spans.map(span => (span.low, span.high))
    == [(0, 700), (-600, 900), (150, 400)]
}

test refusal {
  `"name": "drill",`, `"name": "elbow",` => "two joints are named elbow"
  "[0, 1800]", "[1, 1800]"               => "the switch of shoulder is outside its limits"
  `"drill": [`, `"dril": [`              => `"drill against the deck" names dril, which isn't a joint`
  "[150, 400]", "[401, 500]"             => `"drill against the deck" is outside the limits of drill`
  "[150, 400]", "[0, 400]"               => `the arm starts at its switches, which "drill against the deck" forbids`
  "[150, 400]", "[150, 9999]"            => "accepted"
}

test "a mistake in a field is refused" {
  expect refusal("[0, 1800]", "[1800, 0]").contains("must have its low end first")
  expect refusal("1800", "1000000001").contains("joints[0].limits")
  expect refusal(`"speed": 400`, `"speed": 0`).contains("joints[0].speed")
  expect refusal(`"name": "elbow"`, `"name": "-x"`).contains("must be a letter")
  expect refusal("the deck", `the\ndeck`).contains("must be one line")
  expect refusal("forbidden", "forbiden").contains("forbid")
  expect refusal(`"drill": [150`, `"shoulder": [150`).contains("forbidden[0].when")
  expect parse(`{"joints": [], "forbidden": []}`) fails Invalid { reason: "there are no joints" }
}

test "a key that's given twice is refused, so that neither of its values is lost" {
  for (part, repeat) in [
    (`"forbidden": [`, `"forbidden": [], `),
    (`"when": {`, `"when": { "elbow": [5, 6] }, `),
    (`"drill": [150`, `"\u0064rill": [5, 6], `),
    (`"limits": [0, 400]`, `"limits": [0, 5], `),
  ] {
    expect refusal(part, repeat + part).contains("appears twice")
  }
}

test "a zone's words mean what its entry does" {
  expect parse_zone("deck", ["drill=+150..400", "shoulder=0..700"], rover()).spans
    == rover().zones[0].spans
}

fn zone_refusal(name: Str, words: Str) -> Text {
  _ = parse_zone(name, words.words().map(word => copy word), rover()) catch e { return e.reason }
  "accepted"
}

test zone_refusal {
  "rock", ""                             => `"rock" names no joint`
  "rock", "elbow=1..2 wrist=1..2"        => `"rock" names wrist, which isn't a joint`
  "rock", "elbow=1..2 elbow=1..2"        => `"rock" names elbow twice`
  "rock", "elbow=901..1000"              => `"rock" is outside the limits of elbow`
  "rock", "elbow=-700..-601"             => `"rock" is outside the limits of elbow`
  "rock", "elbow=900..1000000000"        => "accepted"
  "rock", "elbow=-1000000000..-600"      => "accepted"
  "rock", "elbow=-5..-5"                 => "accepted"
  " ", "elbow=1..2"                      => `the name " " must be one line that isn't blank`
  "a\nb", "elbow=1..2"                   => "the name \"a\nb\" must be one line that isn't blank"
  "drill against the deck", "elbow=1..2" => `there's already a zone named "drill against the deck"`
  "Drill against the deck", "elbow=1..2" => "accepted"
}

test "a range is two whole numbers within a billion of zero, low end first" {
  for range in [
    "", "=", "=5", "=5..", "=..5", "=2..1", "=1...2", "=1..2..3", "=1.5..2", "=1..1e3", "=1..1_0",
    "=0..1000000001", "=-1000000001..0", "=0..99999999999999999999",
  ] {
    expect zone_refusal("rock", "elbow{range}").starts_with("the range of elbow must be LOW..HIGH")
  }
}
