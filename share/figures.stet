// An instrument's figures, all in the lander company's own units.

// These are exact, so 0.1 and 0.2 add up to just what a tolerance of 0.3 allows.
pub type Amount = Decimal(1)

// A form shows the message that follows each `where`.
pub type Mass = Amount where 0 < it <= 1_000_000, "Enter a mass above 0, up to 1,000,000."
pub type Level = Amount where 0 <= it <= 1_000_000, "Enter a number from 0 to 1,000,000."

pub data Figures {
  mass: Mass,
  heat: Level,
  heat_tolerance: Level,
  noise: Level,
  noise_tolerance: Level,
}

pub const mass_unit = "MU"

pub table Disturbance | label: Str | unit: Str {
  heat                | "Heat"     | "HU"
  noise               | "Noise"    | "NU"
}

pub fn Figures.output(self, kind: Disturbance) -> Amount {
  match kind {
    :heat => @heat
    :noise => @noise
  }
}

pub fn Figures.tolerance(self, kind: Disturbance) -> Amount {
  match kind {
    :heat => @heat_tolerance
    :noise => @noise_tolerance
  }
}

// Writes an amount as people would, as in "12" or "12.5".
pub fn plain(amount: Amount) -> Text {
  text = amount.text()
  Text(text.strip_suffix(".0") else text)
}

expect plain(120) == "120" and plain(0.5) == "0.5" and plain(0) == "0"
