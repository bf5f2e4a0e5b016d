// Values by id, of which many are equal. Each distinct value is looked at once, however many ids
// have it.

pub type Grouped<V: Key + Copy + Owned> {
  pub readonly by_id: Map<Text, V> = Map(),
  groups: Map<V, Map<Text, Size>> = Map(),  // The ids that have each value, and their places.
  added: Size = 0,
}
  claim agree(@by_id, @groups)

spec fn agree<V: Key>(by_id: Map<Text, V>, groups: Map<V, Map<Text, Size>>) -> Bool {
  opaque
  (every id, value in by_id { groups.get(value) is some(group) and group.has(id) })
    and every value, group in groups {
      not group.is_empty() and every id, _ in group { by_id.get(id) == value }
    }
}

pub fn Grouped.new<V: Key + Copy + Owned>() -> Grouped<V> {
  claim result.by_id.is_empty()

  Grouped {}
}

// An id that's new goes last, and any other keeps its place.
pub fn Grouped.set(edit self, id: Text, value: V) {
  claim every other: Text {
    @by_id.get(other) == if other == id { some(value) } else { (old @by_id).get(other) }
  }

  claim if (old @by_id).get(id) == value { identical(self, old self) }

  if @by_id.get(id) == value { return }

  var place = @added
  if @remove(id) is some(earlier) { place = earlier } else { @added += 1 }
  @by_id[id] = value
  @groups.get_or_insert(value, Map())[id] = place
}

// Returns the place that the id had.
fn Grouped.remove(edit self, id: Text) -> ignorable Size? {
  claim every other: Text {
    @by_id.get(other) == if other == id { none } else { (old @by_id).get(other) }
  }

  value = try @by_id.swap_remove(id)
  place = @groups[value].swap_remove(id)
  if @groups[value].is_empty() { @groups.swap_remove(value) }
  place
}

pub fn Grouped.remove_all(edit self, ids: Set<Text>) {
  claim every id: Text {
    @by_id.get(id) == if ids.has(id) { none } else { (old @by_id).get(id) }
  }

  for id in ids { @remove(id) }
}

pub fn Grouped.distinct_values(self) -> List<V> {
  claim every _, value in @by_id { result.has(value) }
  claim every value in result {
    any _, other in @by_id { other == value }
  }

  @groups.keys()
}

// The ids whose values pass this test, in the order that they were added.
pub fn Grouped.ids_where(self, passes: fn(V) -> Bool) -> Set<Text> {
  claim every id: Text {
    result.has(id) == (@by_id.get(id) is some(value) and passes(value))
  }

  var found = List<(Size, Text)>()
  for value, group in @groups {
    invariant every pair in found { @by_id.get(pair.1) is some(its) and passes(its) }
    invariant every id, its in @by_id {
      _rest.has(its) or not passes(its) or found.has((@groups[its][id], id))
    }

    if passes(value) { found.append(group.map((id, place) => (place, id))) }
  }

  Set.of(found.sorted_by(pair => pair.0).map(pair => pair.1))
}
