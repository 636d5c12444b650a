// A seed's operations, and trees that earlier builds saved.
import crc
import server/scenarios { CommandResult, run_command, write_file }
import ../fixtures { FakeCache }
import ../main { on_machine }
import ../page_cache { PageCache }
import ./machine { init_command, succeeds_with }

with PageCache = FakeCache {}

// If this fails, trees that were aged by an earlier build no longer match their models.
test "a seed's operations never change" with scenarios {
  on_machine(() => {
    _ = run_command(init_command)
    expect run_command("log state") == CommandResult {}
    log = run_command("log state --ops 2000").stdout
    expect log.lines()[0] == "1 0y000d00:00:00 mkdir archive-1"
    expect crc.crc32(0, log) == 547_167_248
  })
}

// The build before quotas saved these, for seed 7 of the small profile with 64K and 16 entries.
const old_model_at_0: [u8] = embed "../../test/before_quotas/at_0.model"
const old_model_at_100: [u8] = embed "../../test/before_quotas/at_100.model"

// The answers here are that build's.
test "a tree that was short of room before quotas carries on as it began" with scenarios {
  on_machine(() => {
    _ = succeeds_with(init_command)
    write_file("state/model", old_model_at_0)
    _ = succeeds_with("run state tree --ops 130")
    write_file("state/model", old_model_at_100)
    expect succeeds_with("run state tree --ops 400").lines() == [
      "intact at operation 130, age 0y000d00:01:26, 14 of 16 entries, 56.0 KiB of 64.0 KiB",
      "intact at operation 400, age 0y000d00:04:15, 16 of 16 entries, 64.0 KiB of 64.0 KiB",
    ]
    expect crc.crc32(0, succeeds_with("log state")) == 2_307_591_625
  })
}

// The first build with quotas saved these, for seed 7 of `fixtures.spread_profile` with 160K.
const quota_model_at_0: [u8] = embed "../../test/smaller_quota/at_0.model"
const quota_model_at_100: [u8] = embed "../../test/smaller_quota/at_100.model"

// The answers here are that build's.
test "a saved tree with a smaller quota carries on as it began" with scenarios {
  on_machine(() => {
    _ = succeeds_with(init_command)
    write_file("state/model", quota_model_at_0)
    _ = succeeds_with("run state tree --ops 130")
    write_file("state/model", quota_model_at_100)
    expect succeeds_with("run state tree --ops 400").lines() == [
      "intact at operation 130, age 0y000d00:00:58, 13 of 100 entries, 152.0 KiB of 160.0 KiB",
      "intact at operation 400, age 0y000d00:03:08, 15 of 100 entries, 136.0 KiB of 160.0 KiB",
    ]
    expect crc.crc32(0, succeeds_with("log state --ops 5000")) == 1_041_783_048
  })
}
