import ./dealer { Level }

test "the stack starts upright" {
  expect draw(3, [], 0, 12) == [
    ` 3     (  ?  )`,
    ` 2     (  ?  )`,
    ` 1     (  ?  )`,
    `       \=====/`,
    `        (^_^)`,
    `         /_\`,
  ]
}

test "gifts make it grow and lean" {
  expect draw(3, [:baffour, :lariba], 8, 8) == [
    ` 5 [L]         (  ?  )`,
    ` 4 [B]     (  ?  )`,
    ` 3       (  ?  )`,
    ` 2     (  ?  )`,
    ` 1     (  ?  )`,
    `       \=====/`,
    `       \(>_<)/`,
    `         /_\`,
  ]
}

test "even the lightest gift brings a new creak, however sore her neck" {
  allowance = each(Level.all).allowance - each(0..=6)
  for carried in 2..=allowance {
    expect neck_report(carried, allowance) != neck_report(carried - 2, allowance)
  }
}
