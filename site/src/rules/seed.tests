const ideal = Conditions { ground: :deep_soil, light: :sun, temperature: 900 }

test "only a heavy seed can do with thin soil or half shade" {
  (thin, shady) =
    (Conditions { ..ideal, ground: :thin_soil }, Conditions { ..ideal, light: :half_shade })
  expect thin.lack(:light) == :soil and thin.lack(:heavy) is none
  expect shady.lack(:light) == :light and shady.lack(:heavy) is none
}

test "no seed sprouts on scree, in water or in deep shade" (kind: Kind) {
  expect Conditions { ..ideal, ground: :scree }.lack(kind) == :soil
  expect Conditions { ..ideal, ground: :water }.lack(kind) == :land
  expect Conditions { ..ideal, light: :deep_shade }.lack(kind) == :light
}

test "a seed sprouts from exactly eight degrees to exactly ten" (kind: Kind) {
  lacks = [799, 800, 1000, 1001].map(temperature => Conditions { ..ideal, temperature }.lack(kind))
  expect lacks == [some(:warmth), none, none, some(:coolness)]
}
