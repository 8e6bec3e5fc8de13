test "what's said of a hazard names the feature that it takes" {
  for hazard in Hazard.all {
    expect requirement(hazard).lower_ascii().contains("{hazard.needs.name}, to ")
    expect excuse(hazard).starts_with("has no {hazard.needs.name}")
  }
}
