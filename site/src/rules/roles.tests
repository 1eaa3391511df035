expect Role.h1.outranks(:h2) and Role.h2.outranks(:h6)
expect not Role.h2.outranks(:h1) and not Role.h2.outranks(:h2) and not Role.h6.outranks(:body)

test "a heading that's raised takes along the higher ones that it would pass" {
  expect Steps {}.moved(:h4, 4) == Steps { h3: 4, h4: 4 }
}

test "a heading that's lowered takes along the lower ones, but not the body" {
  expect Steps {}.moved(:h4, -1) == Steps { h4: -1, h5: -1, h6: -1 }
}

test "the body moves alone" { expect Steps {}.moved(:body, 8) == Steps { body: 8 } }
