type Id = Int where 0 <= it < 8
type Value = Int where 0 <= it < 3
type Step = set(Id, Value) | remove(Id)

test "it matches a plain list of pairs, in the order that they were added" (steps: List<Step>) {
  var grouped = Grouped<Int>(), pairs = List<(Text, Int)>()
  for step in steps {
    match step {
      :set(id, value) => {
        grouped.set("{id}", value)
        if pairs.find_where(pair => pair.0 == "{id}") is some(at) {
          pairs[at].1 = value
        } else {
          pairs.push(("{id}", value))
        }
      }
      :remove(id) => {
        grouped.remove_all(Set.of(["{id}"]))
        pairs.retain(pair => pair.0 != "{id}")
      }
    }

    expect grouped.by_id == Map.of_pairs(pairs)
    expect grouped.distinct_values().sorted() == Set.of(pairs.map(pair => pair.1)).keys().sorted()
    expect grouped.ids_where(value => value != 1).keys()
      == pairs.filter(pair => pair.1 != 1).map(pair => pair.0)
  }
}
