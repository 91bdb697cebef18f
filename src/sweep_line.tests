type Index = Int where 0 <= it < 24

fn SweepLine.edges(self) -> List<Size> {
  var edges = List<Size>(), at = @above(none)
  while at is some(edge) {
    edges.push(edge)
    at = @above(edge)
  }

  edges
}

// Each step removes an edge if it's on the line, and otherwise puts it in at some height.
test "the line agrees with a plain list" (steps: List<(Index, Index)>) {
  var line = SweepLine(24), model = List<Size>()
  for (edge, height) in steps {
    if model.find(edge) is some(at) {
      line.remove(edge)
      model.remove(at)
    } else {
      at = height % (model.size + 1)
      line.insert_above(model.get(at - 1), edge)
      model.insert(at, edge)
    }

    expect line.edges() == model
    for at, each_edge in model { expect line.below(each_edge) == model.get(at - 1) }
    for count in 0..=model.size {
      expect line.highest_where(other => model[..count].has(other)) == model.get(count - 1)
    }
  }
}

test "a search stays short when edges arrive in order" {
  var line = SweepLine(10_000)
  for edge in 0..10_000 { line.insert_above(Size.of(edge - 1), edge) }

  for target in 0..10_000 by 97 {
    var tried = 0
    found = line.highest_where(edge => {
      tried += 1
      edge <= target
    })

    expect found == target and tried <= 40
  }
}
