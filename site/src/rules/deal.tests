test "a deal is two different lists that make the same number of loaves" (
  workload: Workload,
  seed: u32,
) {
  var rng = random.new(seed)
  Deal { blue, red } = deal(workload, edit rng)
  expect blue.size == workload.recipes_each and red.size == workload.recipes_each
  expect Set.of(blue + red).size == 2 * workload.recipes_each
  expect blue.sum(bread => Int(bread.recipe().loaves))
    == red.sum(bread => Int(bread.recipe().loaves))
}
