// Phrases that several screens use.
import ../../share/features { Features }
import ../../share/figures { Amount, Figures, plain }

pub fn in_words(names: [Text]) -> Text {
  if names.size < 2 { return names.join("") }
  "{names[..names.size - 1].join(", ")} and {names[names.size - 1]}"
}

expect in_words(["A"]) == "A" and in_words(["A", "B", "C"]) == "A, B and C"

// The figures that differ, as in "mass 10 → 12".
pub fn differences(was: Figures, now: Figures) -> List<Text> {
  pairs: List<(Str, Amount, Amount)> = [
    ("mass", was.mass, now.mass),
    ("heat", was.heat, now.heat),
    ("heat tolerance", was.heat_tolerance, now.heat_tolerance),
    ("noise", was.noise, now.noise),
    ("noise tolerance", was.noise_tolerance, now.noise_tolerance),
  ]
  pairs.filter(it => it.1 != it.2).map(((label, from, to)) => "{label} {plain(from)} → {plain(to)}")
}

pub fn feature_differences(was: Features, now: Features) -> Text {
  added_and_removed(
    now.missing_from(was).map(it => Text(it.label)),
    was.missing_from(now).map(it => Text(it.label)),
  )
}

pub fn added_and_removed(added: [Text], removed: [Text]) -> Text {
  var parts = List<Text>()
  if not added.is_empty() { parts.push("added {in_words(added)}") }
  if not removed.is_empty() { parts.push("removed {in_words(removed)}") }
  parts.join("; ")
}
