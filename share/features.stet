// What a deck can offer an instrument, beyond carrying it.

pub table Feature | label: Str {
  sky_view        | "Sky view"
  earth_view      | "Earth view"
  ground_access   | "Ground access"
  shade           | "Shade"
}

// Those that a deck has, or that an instrument needs.
pub data Features {
  sky_view: Bool = false,
  earth_view: Bool = false,
  ground_access: Bool = false,
  shade: Bool = false,
}

pub fn Features.has(self, feature: Feature) -> Bool {
  match feature {
    :sky_view => @sky_view
    :earth_view => @earth_view
    :ground_access => @ground_access
    :shade => @shade
  }
}

// Those of these that `other` doesn't have.
pub fn Features.missing_from(self, other: Features) -> List<Feature> {
  Feature.all.filter(it => @has(it) and not other.has(it))
}

pub fn Features.labels(self) -> List<Text> {
  Feature.all.filter(it => @has(it)).map(it => Text(it.label))
}
