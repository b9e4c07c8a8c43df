// Phrases that several screens use.
import ../../share/figures { Amount, Figures, plain }

pub fn in_words(names: [Text]) -> Text {
  if names.size < 2 { return names.join("") }
  "{names[..names.size - 1].join(", ")} and {names[names.size - 1]}"
}

expect in_words(["A"]) == "A" and in_words(["A", "B", "C"]) == "A, B and C"

// The figures that differ, as in "mass 10 → 12".
pub fn differences(was: Figures, now: Figures) -> List<Text> {
  pairs: List<(Str, Amount, Amount)> = [
    ("mass", was.mass, now.mass),
    ("heat", was.heat, now.heat),
    ("heat tolerance", was.heat_tolerance, now.heat_tolerance),
    ("noise", was.noise, now.noise),
    ("noise tolerance", was.noise_tolerance, now.noise_tolerance),
  ]
  pairs.filter(it => it.1 != it.2).map(((label, from, to)) => "{label} {plain(from)} → {plain(to)}")
}
