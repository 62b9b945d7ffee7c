import ./geometry { point }
import ./stripes { full_shade }

fn dark_only_at(step: Int) -> Shading {
  var spokes = List.filled(2 * stripe_reach + 1, Shades {})
  spokes[step + stripe_reach] = Shades { levels: List.filled(10, full_shade) }
  Shading { spokes }
}

test "each face's bend is handed on from fan to fan" {
  secret = Secret { pivot: point(30.0, 0.0), first_turn: -15, second_turn: 20 }
  start = List.filled(140, Spoke([100, 200, 300, 400]))
  (back, front) = weave(start, dark_only_at(-100), dark_only_at(40), secret)
  expect back.at(-100).edges == [100, 200, 300, 400]
  expect front.at(-40).edges == [200, 300, 400, 400]
  expect back.at(40).edges == [200, 200, 300, 400]
  expect front.at(100) == back.at(40)
  expect front.at(-39) == start[0] and back.at(41) == start[0]
}
