test "the smallest step is the first that a count through every volume comes to" {
  kit = Kit { stock_volume: 1, pipette_min: each(1, 4, 7), capacity: each(12, 30) }
  needed = each(0, 11, 29)
  for whole in 1..=32 {
    for part in 1..=32 {
      var counted: Step? = none
      for total in reverse max(needed, 1)..=kit.capacity {
        for transfer in kit.pipette_min..=total {
          water = total - transfer
          if transfer * whole == total * part and (water == 0 or water >= kit.pipette_min) {
            counted = Step { source: 2, transfer, water }
          }
        }
      }

      expect kit.smallest_step(2, Factor { whole, part }, needed) == counted
    }
  }
}
