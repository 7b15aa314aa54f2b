// Decides which splats to keep, merge or drop.
//
// Neighbors that are alike are joined again and again, into trees. That's done once. Then for any
// price, one pass over a tree finds its cheapest cut: each branch is dropped, is kept as one splat,
// or leaves the choice to its two halves.
import parallel
import ./candidate { Candidate }
import ./cluster { Cluster }

const grove_size = 8192  // splats that are joined on one core, within its cache
const window = 12        // how far apart in spatial order two clusters can be joined
const most_rounds = 80
const bits_per_splat = 36.0

// The splats that a forest is grown from are its *leaves*, and are numbered in spatial order.
type Node {
  candidate: Candidate,
  last_leaf: Size,   // the highest number of those that it stands for
  error: F64 = 0.0,  // what it costs to show this one splat in place of them all
  halves: (u32, u32)? = none,
}

// The trees of one run of splats. A node comes after its halves.
type Grove { nodes: List<Node>, roots: List<u32> }

pub type Forest { groves: List<Grove>, pub readonly leaf_count: Size }

// The splats that are kept at some price, and the number of each one's last leaf.
pub data Cut { candidates: List<Candidate> = [], last_leaves: List<Size> = [] }

type Partner { position: Size, error: F64 }

// Returns each cluster's best partner. Ties go to the nearest in order, and then to an even pair,
// so that a run of identical splats is halved in each round.
fn best_partners(clusters: [Cluster]) -> List<Partner> {
  var best = List.filled_by(clusters.size, i => Partner { position: i, error: F64.infinity() })
  for i in 0..clusters.size {
    for j in i + 1..min(i + 1 + window, clusters.size) {
      error =
        cluster.error_if_joined(clusters[i], clusters[j]) * (1.0 + 1e-9 * F64(2 * (j - i) + i % 2))
      if error < best[i].error { best[i] = Partner { position: j, error } }
      if error < best[j].error { best[j] = Partner { position: i, error } }
    }
  }

  best
}

// In each round, clusters that are each other's best partner are joined.
fn Grove.new(first_leaf: Size, leaves: [Candidate]) -> Grove {
  var clusters = leaves.map(leaf => Cluster.of(leaf))
  var roots = List.filled_by(leaves.size, i => u32(i))
  var nodes =
    List.filled_by(leaves.size, i => Node { candidate: leaves[i], last_leaf: first_leaf + i })
  for _ in 0..most_rounds {
    var count: Size = 0
    partners = best_partners(clusters)
    for i, partner in partners {
      j = partner.position
      is_mutual = j != i and partners[j].position == i
      if is_mutual and j < i { continue }
      if is_mutual {
        clusters[i] = cluster.join(clusters[i], clusters[j])
        error = nodes[roots[i]].error + nodes[roots[j]].error + partner.error
        last_leaf = max(nodes[roots[i]].last_leaf, nodes[roots[j]].last_leaf)
        candidate = clusters[i].merged()
        nodes.push(Node { candidate, last_leaf, error, halves: (roots[i], roots[j]) })
        roots[i] = u32(nodes.size - 1)
      }

      (clusters[count], roots[count]) = (clusters[i], roots[i])
      count += 1
    }

    clusters.truncate(count)
    roots.truncate(count)
  }

  Grove { nodes, roots }
}

// The `count` splats that `leaf` returns have to be in spatial order.
pub fn grow(count: Size, leaf: pure fn(Size) -> Candidate) -> Forest {
  Forest {
    groves: parallel.filled_by(count.ceil_div(grove_size), number => {
      first = number * grove_size
      Grove(first, List.filled_by(min(grove_size, count - first), i => leaf(first + i)))
    }),
    leaf_count: count,
  }
}

type Choice = dropped | kept | halved(u32, u32)

fn Grove.cut(self, price: F64) -> Cut {
  var costs = List<F64>(), choices = List<Choice>()
  for node in @nodes {
    var cost = node.candidate.error_if_dropped(), choice = Choice.dropped
    whole = node.error + price * bits_per_splat
    if whole < cost { (cost, choice) = (whole, :kept) }
    if node.halves is some((a, b)) and costs[a] + costs[b] < cost {
      (cost, choice) = (costs[a] + costs[b], :halved(a, b))
    }

    costs.push(cost)
    choices.push(choice)
  }

  var chosen = Cut {}, pending = copy @roots
  while pending.pop() is some(at) {
    match choices[at] {
      :dropped => {}
      :kept => {
        chosen.candidates.push(@nodes[at].candidate)
        chosen.last_leaves.push(@nodes[at].last_leaf)
      }
      :halved(a, b) => pending.extend([a, b])
    }
  }

  chosen
}

// Returns the splats for which the error, plus the price of their bits, is least.
pub fn Forest.cut(self, price: F64) -> Cut {
  parts = parallel.map(@groves, grove => grove.cut(price))
  var whole = Cut {}
  count = parts.sum(part => part.candidates.size)
  whole.candidates.reserve(count)
  whole.last_leaves.reserve(count)
  for part in take parts {
    whole.candidates.extend(part.candidates)
    whole.last_leaves.extend(part.last_leaves)
  }

  whole
}
