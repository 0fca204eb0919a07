data Step { clash: Bool, spelling: u8, amount: Bool }

test "the different sums are counted in a small clash and a large one" (tries: List<List<Step>>) {
  sizes = [3, few + 1]
  var signatures = Signatures.new(), sums = sizes.map(size => List.filled(size, 0))
  for size in sizes { signatures.add_clash(size) }
  var watched = [Effect { amount: 1 }, Effect { spelling: 3, amount: 1 }], tried_in = 0
  var fresh = copy watched
  for steps in tries {
    var effects = List<Effect>()
    for step in steps {
      (clash, amount) = (Int(step.clash), 1 + Int(step.amount))
      at = Int(step.spelling) % sizes[clash]
      sums[clash][at] += amount
      effects.push(Effect { spelling: u32(3 * clash + at), amount: u64(amount) })
    }

    gain = sums.sum(own => Set.of(own).size) - signatures.sound_count
    expect signatures.gain(edit effects, true, 0) == gain
    signatures.apply(effects, true)
    expect signatures.sound_count == sums.sum(own => Set.of(own).size)
    expect signatures.gain(edit effects, false, 0) == -gain

    // Trying the same effects again after each change gives what a first try would.
    expect signatures.gain(edit watched, true, tried_in) == signatures.gain(edit fresh, true, 0)
    tried_in = signatures.version
    for clash, own in sums {
      expect signatures.is_settled(clash) == (Set.of(own).size == own.size)
    }
  }
}
