// A season of a realistic size, for tests of the whole plan and for screenshots.
import calls { Edit }
import server/scenarios { TestClient }
import ../../share/block { Block, Hectares }
import ../../share/variety { Variety }
import ../account
import ../varieties
import ./accounts { joined, signed_in }
import ./planting { add_block, planned, set_capacity, w }

const sample_varieties: List<Variety> = [
  Variety {
    name: "Florida Fortuna",
    weeks_to_harvest: 8,
    crates: [120, 340, 620, 780, 690, 480, 300, 160, 70],
  },
  Variety {
    name: "Rociera",
    weeks_to_harvest: 10,
    crates: [90, 260, 520, 840, 910, 640, 380, 180],
  },
  Variety {
    name: "San Andreas",
    weeks_to_harvest: 9,
    crates: [80, 190, 330, 420, 440, 380, 310, 290, 330, 360, 300, 210, 130, 60],
  },
]

const farms: [Str] = [
  "Finca Los Pinos", "Fresas del Condado", "Hermanos Ortega", "La Rocina", "Berrymar",
]

// Each has its farm, name, variety and hectares, and then its earliest, planned and latest weeks.
const sample_blocks: List<(Int, Text, Int, Hectares, Int, Int, Int)> = [
  (0, "El Pozo", 0, 1.8, 3, 3, 3),
  (0, "Camino Alto", 0, 2.4, 9, 11, 15),
  (0, "La Vega", 1, 1.5, 9, 9, 12),
  (0, "Los Olivos", 2, 1.2, 10, 12, 14),
  (1, "Parcela 1", 1, 3.0, 8, 8, 8),
  (1, "Parcela 2", 0, 2.0, 10, 12, 17),
  (2, "Arroyo", 2, 2.6, 5, 5, 5),
  (2, "Las Dunas", 1, 1.6, 9, 10, 15),
  (3, "Norte", 2, 2.2, 12, 14, 18),
  (3, "Sur", 0, 1.4, 6, 6, 6),
  (4, "Marisma", 1, 2.0, 13, 15, 16),
]

// Returns the growers. The blocks whose week has passed are planted.
pub fn big_season() -> List<TestClient> {
  planner = signed_in("admin")
  variety_ids = sample_varieties.map(variety => planner.send(Server.varieties.add(variety)))
  set_capacity(planner, 9, 16, 3_500)
  set_capacity(planner, 17, 40, 6_000)
  set_capacity(planner, 20, 20, 5_000)

  growers = List.filled_by(farms.size, i => joined("farm{i}"))
  for i, grower in growers {
    _ = grower.send(Server.account.rename(Edit.of("farm{i}", farms[i])))
  }

  for (farm, name, variety, hectares, earliest, week, latest) in sample_blocks {
    _ = add_block(growers[farm], Block {
      ..planned(name, variety_ids[variety], week),
      hectares,
      earliest: w(earliest),
      latest: w(latest),
      is_planted: week < 9,
    })
  }

  growers
}
