import ./model { Terrain, random_job }

test "the rims are the sides that no other triangle has" (seed: u64) {
  triangles = random_job(seed, each(Terrain.all)).triangles()
  sides = triangles.flat_map(each => [(each.a, each.b), (each.b, each.c), (each.c, each.a)])
  lone = sides.filter(((from, to)) => {
    triangles.count(each => [each.a, each.b, each.c].count(hole => hole == from or hole == to) == 2)
      == 1
  })

  expect around(triangles).map(each => (each.from, each.to)).sorted() == lone.sorted()
}
