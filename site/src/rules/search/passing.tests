fn pass_with(effect: (i8, i8, i8)) -> Pass {
  Pass { effect: Tally { gaps: effect.0 % 2, hurried: effect.1 % 3, familiar: effect.2 % 3 } }
}

// Drawn companies seldom have an outfit whose pieces make up for each other's hurried changes.
test "no choice of blouse is dropped that some skirt would have made worthwhile" (
  blouses: List<(i8, i8, i8)>,
  skirts: List<(i8, i8, i8)>,
) {
  all = blouses.map(pass_with)
  for skirt in skirts.map(pass_with) {
    expect unbeaten(all).any(it => it.joined_with(skirt).effect.is_worthwhile())
      == all.any(it => it.joined_with(skirt).effect.is_worthwhile())
  }
}
