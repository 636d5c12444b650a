// A profile that's small enough to churn quickly, for the tests of several modules.
import ./model { Model }
import ./profile
import ./quota
import ./target

pub fn small_profile(bytes: Int = 1 << 20, entries: Int = 100) -> Text {
  """
    \{
      "allowance": \{ "bytes": "{bytes}", "entries": {entries} },
      "files": 12,
      "folders": 6,
      "sizes": [
        \{ "up_to": "0", "weight": 1 },
        \{ "up_to": "100", "weight": 2 },
        \{ "up_to": "8K", "weight": 1 },
        \{ "up_to": "16K", "weight": 2 }
      ],
      "lifetimes": [\{ "up_to": "10s", "weight": 1 }, \{ "up_to": "1m", "weight": 2 }],
      "depths": [1, 2, 0, 3],
      "holes": \{ "files": 2, "piece": "4K", "percent": 30 },
      "links": \{ "hard": 3, "symbolic": 2 }
    }
    """
}

pub fn model_of(seed: u64, profile_text: [u8]) -> Model {
  wanted = target.of(profile.parse(profile_text))
  Model(seed, wanted, quota.of(wanted))
}

// A model as the build before quotas began it.
pub fn old_model_of(seed: u64, profile_text: [u8]) -> Model {
  Model(seed, target.of(profile.parse(profile_text)), none)
}
