// Wins as they're saved. A browser has no lock on its storage, so a tab that replaced a best could
// erase a better one that another had just saved. So each has a key of its own, such as
// "best.heart.7", which is never removed, and a level's best is the least that its keys name.
pub const prefix = "best."

pub fn key_for(name: Str, splits: Size) -> Text {
  claim splits_in(result, name) == splits

  "{prefix}{name}.{splits}"
}

// The score that a key names, if it's a win of this level.
fn splits_in(key: Str, name: Str) -> Size? {
  digits = try key.strip_prefix("{prefix}{name}.")
  Size.of(try digits.to_int())
}

pub fn best_in(keys: [Text], name: Str) -> Int? {
  claim (result is none) == every key in keys { splits_in(key, name) is none }
  claim if result is some(best) {
    (any key in keys { splits_in(key, name) == best })
      and every key in keys { splits_in(key, name) is not some(splits) or best <= splits }
  }

  keys.filter_map(key => splits_in(key, name)).min()
}

// Whatever keys any tab adds, in any order, no level's best is raised or lost.
pub proof fn a_best_only_gets_better(before: [Text], after: [Text], name: Str) {
  require every key in before { after.has(key) }

  claim if best_in(before, name) is some(was) { best_in(after, name) is some(now) and now <= was }
}

// A level's best is never worse than a win that was saved.
pub proof fn a_win_counts(keys: [Text], name: Str, splits: Size) {
  require keys.has(key_for(name, splits))

  claim best_in(keys, name) is some(best) and best <= splits
}
