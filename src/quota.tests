import ./profile
import ./target

test nearest_shares {
  10, [1, 1, 3] => [2, 2, 6]
  10, [1, 1, 1] => [4, 3, 3]
  1, [9, 2, 9]  => [1, 0, 0]
  3, [0, 1, 99] => [0, 0, 3]
}

test "the mean charge is that of every size in the range" (low: u16, span: u16) {
  sizes = List.filled_by(Int(span) + 1, at => Int(low) + at)
  expect mean_charge(Range { low, high: Int(low) + span })
    == sizes.sum(size => size.round_up(4096)) / sizes.size
}

fn target_of(text: [u8]) -> Target { target.of(profile.parse(text)) }

test "a target that fits is its own quota" {
  whole = target_of(profile.sample)
  expect of(whole).target == whole
}

test "a target that fits has no floor, even if too few of its files can have holes" {
  text = profile.sample.replace(`"2G"`, `"1500M"`).replace(`"files": 100,`, `"files": 9000,`)
  quota = of(target_of(text))
  expect (quota.target.files, quota.target.holes.files, quota.floor) == (10_000, 1450, 0)
}

test "the sample's quota in 300M" {
  smaller = of(target_of(profile.sample.replace(`"2G"`, `"300M"`))).target
  expect smaller.files_by_size() == [33, 553, 508, 464, 331, 199, 88, 27, 7]
  expect (smaller.holes.files, smaller.hard_links, smaller.symlinks) == (22, 44, 44)
  expect smaller.folders() == 900
}

// Takes the allowance, and the rest of a profile.
fn quota_for(bytes: Str, entries: Int, rest: Str) -> Target {
  of(target_of("""
    \{
      "allowance": \{ "bytes": "{bytes}", "entries": {entries} },
      "lifetimes": [\{ "up_to": "1s", "weight": 1 }],
      {rest}
    }
    """)).target
}

test "a huge class whose share is no file takes no room from the rest" {
  sizes = `"sizes": [{ "up_to": "4K", "weight": 99 }, { "up_to": "1G", "weight": 1 }]`
  expect quota_for("10M", 9999, `"files": 1000, ` + sizes).files_by_size() == [50, 0]
}

test "if one file's links don't all fit, both kinds are cut alike" {
  links = `"links": { "hard": 300, "symbolic": 100 }`
  smaller = quota_for("1M", 41, `"files": 2, "sizes": [{ "up_to": "1", "weight": 1 }], ` + links)
  expect (smaller.files, smaller.hard_links, smaller.symlinks) == (1, 30, 10)
}

test "holes that there's no room for don't cost a tree its links" {
  smaller = quota_for("64K", 99, `
    "files": 3, "sizes": [{ "up_to": "1M", "weight": 1 }],
    "holes": { "files": 3 }, "links": { "hard": 30 }
    `)

  expect (smaller.files, smaller.holes.files, smaller.hard_links) == (1, 0, 10)
}

test "the largest numbers that a profile allows can be scaled" {
  smaller = quota_for("1024P", 1_000_000_000, `
    "files": 1000000000, "sizes": [{ "up_to": "1024P", "weight": 1 }],
    "holes": { "files": 1000000000, "piece": "1024P" },
    "links": { "hard": 1000000000, "symbolic": 1000000000 }
    `)

  expect smaller.files == 1
}
