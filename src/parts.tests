import ./support/oracle

test "the parts are every mix up to the counts, and each has its smaller ones a stride back" {
  counts = List.filled_by(3, _ => each(0, 1, 3))
  parts = Parts(counts)
  expect parts.mixes == oracle.all_up_to(counts)
  for at, part in parts.mixes {
    for product, count in part {
      if count == 0 { continue }
      var fewer = copy part
      fewer[product] -= 1
      expect parts.mixes[at - parts.strides[product]] == fewer
    }
  }
}
