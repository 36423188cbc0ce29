import ../rules/car { Controls }
import ../rules/lakes { Lake }

fn Spray.count_of(self, kind: Kind) -> Int { @specks.count(speck => speck.kind == kind) }

test "mud only flies from spinning wheels, behind them, and it soon lands" {
  var crossing = Crossing(Lake.pond.terrain()), spray = Spray()
  for tick in 0..900 {
    crossing.advance(Controls { pedal: 1.0 })
    spray.advance(1.0 / 60.0, crossing)
    if tick == 60 {
      expect spray.count_of(:clod) == 0 and spray.count_of(:drop) > 0
    }
  }

  expect spray.count_of(:clod) > 20 and spray.specks.size < 200
  expect spray.specks.all(speck => speck.kind != :clod or speck.at.x < crossing.car.pose.at.x - 1.0)
}
