import ./sites { lagoon }

test "a site's best is its highest score that's in range, in whatever order they were saved" {
  var scores = [35, 250, 251, -5, 0].map(total => Score { site_name: "Sandy Lagoon", total })
  scores.swap(1, each(0..5))
  expect best_at(scores, lagoon) == 250 and best_at(scores, sites.all[1]) is none
}

test "no two scores that could be earned are saved under one key" {
  var keys = Set<Text>()
  for place in sites.all {
    for total in 0..=400 {
      keys.add(Score { site_name: place.name, total }.storage_key())
    }
  }

  expect keys.size == 5 * 401
}
