import ./support/counting { all_up_to, without_one }

test "the parts are every mix up to the counts, and each has its smaller ones a stride back" {
  counts = List.filled_by(3, _ => each(0, 1, 3))
  parts = Parts(counts)
  expect parts.mixes == all_up_to(counts)
  for at, part in parts.mixes {
    for product, count in part {
      if count == 0 { continue }
      expect parts.mixes[at - parts.strides[product]] == without_one(part, product)
    }
  }
}
