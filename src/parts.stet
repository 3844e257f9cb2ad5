// The smaller mixes that a mix of set counts is built up from.
import ./mixes { one_fewer }

// Every mix that has at most the set counts, ordered like the readings of an odometer. So the mix
// with one fewer of a product's pallets is always that product's stride earlier.
pub type Parts { pub readonly mixes: List<List<Int>>, pub readonly strides: List<Int> }
  claim @mixes.size > 0 and are_strided(@mixes, @strides)

pub spec fn are_strided(parts: [List<Int>], strides: [Int]) -> Bool {
  every at, part in parts {
    part.size == strides.size and every product, count in part {
      count >= 0
        and if count > 0 {
          0 < strides[product] <= at and parts[at - strides[product]] == one_fewer(part, product)
        }
    }
  }
}

pub fn Parts.new(counts: [Int]) -> Parts {
  require every count in counts { count >= 0 }
  claim result.strides.size == counts.size and result.mixes[result.mixes.size - 1] == counts
  claim every part in result.mixes {
    every at, count in part { count <= counts[at] }
  }

  var parts: List<List<Int>> = [List.filled(counts.size, 0)]
  var strides = List.filled(counts.size, 0)
  for product, count in counts {
    stride = parts.size
    strides[product] = stride
    for _ in 0..count {
      for _ in 0..stride {
        var part = copy parts[parts.size - stride]
        part[product] += 1
        parts.push(part)
      }
    }
  }

  Parts { mixes: parts, strides }
}
