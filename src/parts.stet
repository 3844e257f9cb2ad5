// The smaller mixes that a mix of set counts is built up from.
import ./mixes { one_fewer }

// Every mix that has at most the set counts, ordered like the readings of an odometer. So the mix
// with one fewer of a product's pallets is always that product's stride earlier.
pub type Parts { pub readonly mixes: List<List<Int>>, pub readonly strides: List<Int> }
  claim @mixes.size > 0 and are_strided(@mixes, @strides)

// The set counts themselves.
pub fn Parts.whole(self) -> [Int] { @mixes[@mixes.size - 1] }

pub spec fn are_strided(parts: [List<Int>], strides: [Int]) -> Bool {
  every at, part in parts {
    part.size == strides.size and every product, count in part {
      count >= 0
        and if count > 0 {
          0 < strides[product] <= at and parts[at - strides[product]] == one_fewer(part, product)
        }
    }
  }
}

// Whether the last part has the counts before `product` and this many of its own, and no part has
// more.
spec fn ends_with(parts: [List<Int>], counts: [Int], product: Int, pallets: Int) -> Bool {
  most = range_list(0, counts.size)
    .map(at => if at < product { counts[at] } else if at == product { pallets } else { 0 })
  parts.last() == most and every part in parts {
    part.size == most.size and every at, count in part { count <= most[at] }
  }
}

// Whether each part is the one a stride before it, with one more of the product's pallets.
spec fn repeats(parts: [List<Int>], stride: Size, product: Int) -> Bool {
  every at in stride..parts.size { parts[at - stride] == one_fewer(parts[at], product) }
}

pub fn Parts.new(counts: [Int]) -> Parts {
  require every count in counts { count >= 0 }
  claim result.strides.size == counts.size and result.whole() == counts
  claim every part in result.mixes {
    every at, count in part { count <= counts[at] }
  }

  var parts: List<List<Int>> = [List.filled(counts.size, 0)]
  var strides = List.filled(counts.size, 0)
  for product, count in counts {
    stride = parts.size
    strides[product] = stride
    for done in 0..count {
      invariant parts.size >= stride
        and are_strided(parts, strides)
        and ends_with(parts, counts, product, done)
      invariant repeats(parts, stride, product)

      spec before = parts
      for added in 0..stride {
        invariant parts.size == before.size + added and parts[..before.size] == before
        invariant repeats(parts, stride, product) and are_strided(parts, strides)

        var part = copy parts[parts.size - stride]
        part[product] += 1
        parts.push(part)
      }
    }
  }

  Parts { mixes: parts, strides }
}
