test "at every size, a sweep visits each plane once" {
  for edge in 3..=1024 {
    expect plane_order(edge).sorted() == List.filled_by(edge, i => i)
  }
}

// Otherwise two seams would reach the same plane.
test "where there are several slabs, each is thick enough for a seam" {
  for edge in 3..=1024 {
    starts = List.filled_by(count(edge) + 1, i => start(edge, i))
    expect starts.size == 2 or every i in 1..starts.size { starts[i] - starts[i - 1] >= 6 }
  }
}
