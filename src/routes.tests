// A short way from 0 to 1 over a 20-ton bridge, and a long way round by 2.
const bridge_and_detour: List<Road> = [
  Road { from: 0, to: 1, seconds: 100, bridge_limit: 40_000 },
  Road { from: 0, to: 2, seconds: 150 },
  Road { from: 1, to: 2, seconds: 150 },
]

fn roads_taken(roads: [Road], start: Junction, end: Junction, weight: Int) -> List<Size>? {
  leg = try quickest_leg(roads, start, end, weight)
  leg.drives.map(drive => drive.road)
}

test "a bridge takes its posted weight, and not a pound more" {
  expect roads_taken(bridge_and_detour, 0, 1, 40_000) == some([0])
  expect roads_taken(bridge_and_detour, 0, 1, 40_001) == some([1, 2])
  expect roads_taken(bridge_and_detour[..1], 0, 1, 40_001) is none
}

test "a one-way road is driven only forward" {
  roads = [Road { from: 0, to: 1, seconds: 5, is_one_way: true }]
  expect roads_taken(roads, 0, 1, 1) == some([0])
  expect roads_taken(roads, 1, 0, 1) is none
}

test "a leg that starts where it ends has no drives" {
  expect quickest_leg([], 7, 7, 1) == Leg { weight: 1, drives: [] }
}

type Corner = Int where 0 <= it <= 4
type Small = Int where 0 <= it <= 3

data Link { from: Corner, to: Corner, seconds: Small, limit: Small, is_one_way: Bool }

// Tries every way of at most `drives` drives.
fn slow_seconds(links: [Link], start: Int, end: Int, weight: Int, drives: Int) -> Int? {
  var best = List.filled(5, 1000)
  best[start] = 0
  for _ in 0..drives {
    for link in links {
      if link.limit != 0 and link.limit < weight { continue }
      best[link.to] = min(best[link.to], best[link.from] + link.seconds)
      if not link.is_one_way {
        best[link.from] = min(best[link.from], best[link.to] + link.seconds)
      }
    }
  }

  if best[end] < 1000 { best[end] } else { none }
}

test "the leg is the quickest that's open" (links: List<Link>, start: Corner, weight: Small) {
  roads = links.map(link => Road {
    from: link.from,
    to: link.to,
    seconds: link.seconds,
    bridge_limit: if link.limit == 0 { none } else { link.limit },
    is_one_way: link.is_one_way,
  })

  for end in 0..5 {
    seconds = quickest_leg(roads, start, end, weight).map(leg => leg.seconds())
    expect seconds == slow_seconds(links, start, end, weight, 4)
  }
}
