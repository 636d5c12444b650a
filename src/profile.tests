fn refusal(from: Str, to: Str) -> Text {
  _ = parse(sample.replace(from, to)) catch e { return e.reason }
  "accepted"
}

test "the sample is a valid profile" {
  profile = parse(sample)
  expect profile.allowance == Limits { bytes: WrittenSize { bytes: 2 << 30 }, entries: 12000 }
  expect profile.deepest() == 8 and profile.activity.copy_file == 10
}

test refusal {
  `"files": 10000`, `"files": 0`       => "files must be at least 1"
  `"16K"`, `"4K"`                      => "each of sizes must be larger than the one before"
  `"90d"`, `"1d"`                      => "each of lifetimes must be longer than the one before"
  `"1d"`, `"0s"`                       => "lifetimes must be from 1s to 100y"
  `"10y"`, `"101y"`                    => "lifetimes must be from 1s to 100y"
  "1, 4, 12, 22, 25, 18, 10, 5, 3", "" => "depths needs a weight above 0"
  "4, 12, 22, 25, 18, 10, 5, 3", "0"   => "folders must be 0 if every file is at the top"
  "[1, ", "[" + "1, ".repeat(94)       => "depths can't go below 100 levels of folders"
  "900", "7"                           => "folders must be at least 8, to reach every depth"
  `"files": 100,`, `"files": 10001,`   => "holes.files can't be more than files"
  `"piece": "64K"`, `"piece": "5K"`    => "holes.piece must be a multiple of 4K"
  `"create": 45`, `"create": 0`        => "activity.create must be at least 1"
}

test "a misspelled name or a bad unit is refused, with its place" {
  expect refusal(`"links"`, `"lynx"`).contains("lynx")
  expect refusal(`"2G"`, `"2 gallons"`) == `"allowance.bytes": must be a size such as 64K or 2G`
}

fn rewrites_refusal(value: Str) -> Text { refusal(`"links"`, "\"rewrites\": {value}, \"links\"") }

test rewrites_refusal {
  `{ "every": "1s", "files": 1 }`                => "accepted"
  `{ "every": "900y", "files": 10000 }`          => "accepted"
  `{ "every": "1s", "files": 1, "piece": "1P" }` => "accepted"
  `{ "every": "0s", "files": 1 }`                => "rewrites.every must be at least 1s"
  `{ "every": "1s", "files": 0 }`                => "rewrites.files must be from 1 to files"
  `{ "every": "1s", "files": 10001 }`            => "rewrites.files must be from 1 to files"
  `{ "every": "1s", "files": 1, "piece": "0" }`  => "rewrites.piece must be a multiple of 4K"
  `{ "every": "1s", "files": 1, "piece": "6K" }` => "rewrites.piece must be a multiple of 4K"
}

test "rewrites that lack a field, or have one that's unknown or null, are refused" {
  value = each(
    `{ "every": "1s" }`,
    `{ "files": 1 }`,
    `{ "every": 1, "files": 1 }`,
    `{ "every": "1s", "files": 1, "percent": 5 }`,
    `{ "every": "1s", "files": 1, "piece": null }`,
    "null",
  )

  expect rewrites_refusal(value).contains("rewrites")
}

test "a rewrite's piece is 4K unless the profile says otherwise, and the sample has no rewrites" {
  profile = parse(sample.replace(`"links"`, `"rewrites": { "every": "10m", "files": 2 }, "links"`))
  expect profile.rewrites == Rewrites {
    interval: WrittenSpan { seconds: 600 },
    files: 2,
    piece: WrittenSize { bytes: 4096 },
  }

  expect parse(sample).rewrites is none
}
