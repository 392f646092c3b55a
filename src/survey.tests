import ./grid { Grid }
import ./link { Megahertz }
import ./site { Role }
import ./terrain { Percent }

const small = Grid { width: 6, height: 5 }

type Column = Int where 0 <= it < 6
type Row = Int where 0 <= it < 5

// A generated place for a site.
data Pin { role: Role, x: Column, y: Row, height: u8 }
type Pins = List<Pin> where it.size <= 5

// These hills are low enough that all three classes are common at these frequencies.
data Scene { seed: u64, pins: Pins, required: Percent, receiver_height: u8 }

const frequencies: List<Megahertz> = [50.0, 915.0]

fn Scene.survey(self, frequency: Megahertz) -> Survey {
  landscape = terrain.Landscape {
    seed: @seed,
    relief: 120.0,
    ridge_spacing: 1500.0,
    ridges: 60.0,
    roughness: 45.0,
  }

  sites = List.filled_by(@pins.size, index => {
    Pin { role, x, y, height } = @pins[index]
    Site {
      name: "{index}",
      role,
      antenna: Antenna { cell: Cell { x, y }, height: F64(height) / 4.0 },
    }
  })

  Survey {
    terrain: terrain.generate(landscape, small, 300.0),
    radio: Radio { frequency, required: @required },
    sites,
    receiver_height: F64(@receiver_height) / 4.0,
  }
}

test "each cell has the best class that the table would give a station there" (scene: Scene) {
  survey = scene.survey(each(frequencies))
  map = survey.coverage()
  for index in 0..small.cell_count() {
    cell = small.cell_at(index)
    antenna = Antenna { cell, height: survey.receiver_height }
    probe = Site { name: "probe", role: :receiver, antenna }
    hops = Survey { ..survey, sites: survey.sites + [probe] }.hops()
    heard = hops.filter(hop => hop.from.role == :transmitter and hop.to == probe)
    expect map.class(cell) == (heard.max_by(hop => hop.class.rank)?.class else :blocked)
  }
}

test "asking for less clearance never makes a cell worse" (scene: Scene, other: Percent) {
  frequency = each(frequencies)
  strict = Scene { ..scene, required: max(scene.required, other) }.survey(frequency).coverage()
  lenient = Scene { ..scene, required: min(scene.required, other) }.survey(frequency).coverage()
  for index, class in strict.classes { expect lenient.classes[index].rank >= class.rank }
}

test "the table has each pair of sites once, in order, whatever their roles" (scene: Scene) {
  count = scene.pins.size
  var pairs = List<(Text, Text)>()
  for first in 0..count {
    for second in first + 1..count { pairs.push(("{first}", "{second}")) }
  }

  expect scene.survey(915.0).hops().map(hop => (hop.from.name, hop.to.name)) == pairs
}

test "listing the sites backward changes no link's class or clearance" (scene: Scene) {
  survey = scene.survey(each(frequencies))
  backward = Survey { ..survey, sites: survey.sites.reversed() }.hops()
  for hop in survey.hops() {
    back = backward.first_where(other => other.from == hop.to and other.to == hop.from)
      else panic("each pair is listed")
    expect back.class == hop.class and back.worst?.clearance == hop.worst?.clearance
  }
}
