import willfit { Model }

test "a report lists each value, and then each target" {
  report = willfit.analyze("""
    input a: -1 to 2 scale 0
    input unused: 5 to 6 scale 0
    target third: decimal(3, 2) = a / 3
    target same: decimal(1, 0) = if a > 5 then a * 2 else a
    target odd: decimal(1, 0) = if round(third, 0, up) > 0 then 1 / 0 else 1
    """)

  expect "{report}" == """
    line  value                              low            high  step           error
       1  a                                   -1               2     1               0
       2  unused                               5               6     1               0
       3  third                  -0.333333333334  0.666666666667     -               0
       4    a * 2                              -               -     -               -  never reached
       4  same                                -1               2     1               0
       5    round(third, 0, up)               -1               1     1  0.666666666667
       5    1 / 0                              -               -     -               -  may divide by zero, rounding may change a branch
       5  odd                                  1               1     1               0  may divide by zero, rounding may change a branch

    third (-9.99 to 9.99 scale 2): shown to fail
      needs rounding when a = 2, giving 2/3
      decimal(2, 2) holds every result, once it's rounded

    same (-9 to 9 scale 0): safe and exact
      decimal(1, 0) holds every result

    odd (-9 to 9 scale 0): shown to fail
      divides by zero when a = 2
      decimal(1, 0) holds every result

    """
}

test "a target that's left open says so" {
  model = Model.parse("input a: 0 to 9 scale 0\ntarget t: decimal(1, 0) = 10 / a")
  expect "{model.analyze(effort: 0).targets[0]}" == """
    t (-9 to 9 scale 0): possibly unsafe
      may overflow, but no example was found
      may need rounding, but no example was found
      may divide by zero, but no example was found
      decimal(2, 0) holds every result, once it's rounded

    """
}

test "an example's result is shortened if it has very many places" {
  report =
    willfit.analyze("input a: 1 to 1 scale 0\ntarget t: decimal(3, 2) = a{" * 1.01".repeat(50)}")
  expect "{report.targets[0]}".contains("needs rounding when a = 1, giving about 1.644631821844\n")
}
