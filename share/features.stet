// What a deck can offer an instrument, beyond carrying it.

pub table Feature | label: Str {
  sky_view        | "Sky view"
  earth_view      | "Earth view"
  ground_access   | "Ground access"
  shade           | "Shade"
}

// Those that a deck has, or that an instrument needs.
pub data Features {
  sky_view: Bool = false,
  earth_view: Bool = false,
  ground_access: Bool = false,
  shade: Bool = false,
}

pub fn Features.has(self, feature: Feature) -> Bool {
  match feature {
    :sky_view => @sky_view
    :earth_view => @earth_view
    :ground_access => @ground_access
    :shade => @shade
  }
}

// The rule, written out. It shares no helper with the code below.
pub spec fn suits(has: Features, needs: Features) -> Bool {
  (if needs.sky_view { has.sky_view })
    and (if needs.earth_view { has.earth_view })
    and (if needs.ground_access { has.ground_access })
    and (if needs.shade { has.shade })
}

pub fn Features.cover(self, needs: Features) -> Bool {
  claim result == suits(self, needs)

  Feature.all.all(it => @has(it) or not needs.has(it))
}

// Those of these that `other` doesn't have.
pub fn Features.missing_from(self, other: Features) -> List<Feature> {
  claim result.is_empty() == suits(other, self)

  Feature.all.filter(it => @has(it) and not other.has(it))
}

pub fn Features.labels(self) -> List<Text> {
  Feature.all.filter(it => @has(it)).map(it => Text(it.label))
}
