// Features for the tests' decks and instruments.
pub const views = Features { sky_view: true, earth_view: true }
pub const ground_and_shade = Features { ground_access: true, shade: true }

pub const sky = Features { sky_view: true }
pub const ground = Features { ground_access: true }

expect views.labels() == ["Sky view", "Earth view"] and sky.labels() == ["Sky view"]
expect ground_and_shade.labels() == ["Ground access", "Shade"]
expect ground.labels() == ["Ground access"]
expect views.missing_from(sky) == [:earth_view] and sky.missing_from(views).is_empty()
