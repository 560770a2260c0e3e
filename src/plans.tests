test "the holdout keeps the marker, wherever the job names it" {
  plan = Plan.for_systems(
    each([System.invoicing, :gold, :workshop], [System.gold, :workshop, :invoicing])
  )
  expect plan == Plan { preparers: [:gold, :workshop], keeper: :invoicing }
}

test "without a holdout, the last system keeps the marker" {
  expect Plan.for_systems([:workshop, :gold]) == Plan { preparers: [:workshop], keeper: :gold }
}

test "one holdout that's named twice is still one holdout" {
  expect Plan.for_systems([:invoicing, :invoicing]) == Plan { preparers: [], keeper: :invoicing }
}

test "a job with two holdouts, or with no systems, is refused" {
  expect Plan.for_systems([:invoicing, :gold, :hallmarks]) fails :two_holdouts(
    :invoicing, :hallmarks,
  )
  expect Plan.for_systems([]) fails :no_systems
}
