// Why the dealers give each sample exactly the number of B that was asked for.
part of mixing

spec fn b_among(sites: [u64], count: Int, sample: Int) -> Int {
  sum_to(count, at => Int(has_bit(sites.get(at) else 0, sample)))
}

proof fn same_among(a: [u64], b: [u64], count: Int, sample: Int) {
  require count <= a.size, count <= b.size, every at in 0..count { a[at] == b[at] }
  claim b_among(a, count, sample) == b_among(b, count, sample)

  if count > 0 { same_among(a, b, count - 1, sample) }
}

spec fn Dealer.has(self, sample: Int) -> Bool { @first_sample <= sample < @first_sample + lanes }

spec fn has_none(sites: [u64], sample: Int) -> Bool {
  every at in 0..sites.size { not has_bit(sites[at], sample) }
}

spec fn Dealer.leaves_the_rest(self, before: [u64], after: [u64]) -> Bool {
  after.size == before.size and every at in 0..before.size {
    every sample in 0..64 {
      @has(sample) or has_bit(after[at], sample) == has_bit(before[at], sample)
    }
  }
}

// Whether it has put as many B on some empty sites as it has used up.
spec fn Dealer.deals_sites(self, now: Dealer, before: [u64], after: [u64]) -> Bool {
  now.first_sample == @first_sample
    and now.sites_left == @sites_left - before.size
    and @leaves_the_rest(before, after)
    and every k in 0..lanes {
      not has_none(before, @first_sample + k)
        or now.b_left[k] + b_among(after, after.size, @first_sample + k) == @b_left[k]
    }
}

spec fn is_blank(plane: Plane, sample: Int) -> Bool {
  every line in 0..plane.edge {
    every at in 0..plane.edge { not has_bit(plane.word(line, at), sample) }
  }
}

spec fn b_in_lines(plane: Plane, count: Int, sample: Int) -> Int {
  sum_to(count, line => plane.b_in_line(line, sample))
}

// Whether it has dealt a plane's first `count` lines, and left all else alone.
spec fn Dealer.deals_lines(self, now: Dealer, before: Plane, after: Plane, count: Int) -> Bool {
  after.edge == before.edge
    and after.has_sites() == before.has_sites()
    and now.first_sample == @first_sample
    and now.sites_left == @sites_left - count * before.edge
    and (every k in 0..lanes {
      not is_blank(before, @first_sample + k)
        or now.b_left[k] + b_in_lines(after, count, @first_sample + k) == @b_left[k]
    })
    and every sample in 0..64 {
      every line in 0..before.edge {
        every at in 0..before.edge {
          (@has(sample) and line < count)
            or has_bit(after.word(line, at), sample) == has_bit(before.word(line, at), sample)
        }
      }
    }
}

spec fn Dealer.deals(self, now: Dealer, before: Plane, after: Plane) -> Bool {
  @deals_lines(now, before, after, before.edge)
}

proof fn same_in_lines(a: Plane, b: Plane, count: Int, sample: Int) {
  require a.edge == b.edge
  require every line in 0..count {
    every at in 0..a.edge {
      has_bit(a.word(line, at), sample) == has_bit(b.word(line, at), sample)
    }
  }

  claim b_in_lines(a, count, sample) == b_in_lines(b, count, sample)

  if count > 0 { same_in_lines(a, b, count - 1, sample) }
}

proof fn Dealer.deals_a_line(
  self,
  was: Dealer,
  now: Dealer,
  start: Plane,
  before: Plane,
  after: Plane,
  line: Int,
) {
  spec (edge, sites) = (start.edge, after.sites(line))

  require 0 <= line < edge, @deals_lines(was, start, before, line), before.has_sites()
  require before.differs_only_in(after, line), was.deals_sites(now, before.sites(line), sites)

  claim @deals_lines(now, start, after, line + 1)

  prove every other in 0..edge {
    if other != line {
      every at in 0..edge { after.word(other, at) == before.word(other, at) }
    }
  }

  prove every k in 0..lanes {
    if is_blank(start, @first_sample + k) {
      now.b_left[k] + b_in_lines(after, line + 1, @first_sample + k) == @b_left[k]
    }
  } by {
    sample = @first_sample + k
    prove has_none(before.sites(line), sample)
    same_in_lines(before, after, line, sample)
  }
}

// Whether what's in its first `count` planes, and what it has left, make up lane k's B.
spec fn Dealer.has_dealt(
  self,
  lattice: [Plane],
  edge: Edge,
  b_count: Int,
  count: Int,
  k: Int,
) -> Bool {
  0 <= k < lanes
    and @sites_left == (edge - count) * edge * edge
    and @b_left[k] + sum_to(count, plane => samples.b_count(lattice, plane, @first_sample + k))
      == b_count
    and every plane in 0..lattice.size {
      plane < count or is_blank(lattice[plane], @first_sample + k)
    }
}

spec fn are_dealing(
  dealers: [Dealer],
  lattice: [Plane],
  edge: Edge,
  b_count: Int,
  rear: Int,
) -> Bool {
  dealers.size == dealer_count and samples.is_whole(lattice, edge) and every i, dealer in dealers {
    dealer.first_sample == i * lanes and every k in 0..lanes {
      dealer.has_dealt(lattice, edge, b_count, min(max(rear + i, 0), edge), k)
    }
  }
}

proof fn all_start(dealers: [Dealer], lattice: [Plane], edge: Edge, b_count: Int) {
  require dealers.size == dealer_count, samples.is_whole(lattice, edge)
  require every i, dealer in dealers {
    dealer.first_sample == i * lanes
      and dealer.sites_left == edge * edge * edge
      and every k in 0..lanes { dealer.b_left[k] == b_count }
  }

  require every plane in lattice {
    every line in 0..edge {
      every at in 0..edge { plane.word(line, at) == 0 }
    }
  }

  claim are_dealing(dealers, lattice, edge, b_count, 1 - dealer_count)
}

proof fn all_move_on(
  were: [Dealer],
  dealers: [Dealer],
  before: [Plane],
  after: [Plane],
  edge: Edge,
  b_count: Int,
  rear: Int,
) {
  require are_dealing(were, before, edge, b_count, rear),
    dealers.size == dealer_count,
    after.size == edge
  require every i in 0..dealer_count {
    if 0 <= rear + i < edge {
      were[i].deals(dealers[i], before[rear + i], after[rear + i])
    } else {
      dealers[i] == were[i]
    }
  }

  require every plane in 0..edge {
    rear <= plane < rear + dealer_count or after[plane] == before[plane]
  }

  claim are_dealing(dealers, after, edge, b_count, rear + 1)

  prove every plane in 0..edge { after[plane].edge == edge and after[plane].has_sites() } by {
    if rear <= plane < rear + dealer_count {
      prove were[plane - rear].deals(dealers[plane - rear], before[plane], after[plane])
    }
  }

  prove every i in 0..dealer_count {
    every k in 0..lanes {
      dealers[i].has_dealt(after, edge, b_count, min(max(rear + 1 + i, 0), edge), k)
    }
  } by {
    (sample, count) = (i * lanes + k, min(max(rear + i, 0), edge))
    prove were[i].has_dealt(before, edge, b_count, count, k)
    prove every plane in 0..count {
      samples.b_count(after, plane, sample) == samples.b_count(before, plane, sample)
    } by {
      if plane >= rear {
        prove were[plane - rear].deals(dealers[plane - rear], before[plane], after[plane])
        same_in_lines(before[plane], after[plane], edge, sample)
      }
    }

    prove every plane in 0..edge { plane <= rear + i or is_blank(after[plane], sample) } by {
      if rear + i < plane < rear + dealer_count {
        prove were[plane - rear].deals(dealers[plane - rear], before[plane], after[plane])
      }
    }

    cube.same_sums(
      count,
      plane => samples.b_count(after, plane, sample),
      plane => samples.b_count(before, plane, sample),
    )
  }
}
