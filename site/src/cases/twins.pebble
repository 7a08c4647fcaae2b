def part(items, first, last)
  piece = []
  for i in first to last
    push(piece, items[i])
  end
  return piece
end

def merge(left, right)
  merged = []
  i = 0
  j = 0
  while i < len(left) and j < len(right)
    if left[i] <= right[j]
      push(merged, left[i])
      i = i + 1
    else
      push(merged, right[j])
      j = j + 1
    end
  end
  for k in i to len(left) - 1
    push(merged, left[k])
  end
  for k in j to len(right) - 1
    push(merged, right[j])
  end
  return merged
end

def sort(items)
  if len(items) < 2
    return items
  end
  half = len(items) / 2
  left = sort(part(items, 0, half - 1))
  right = sort(part(items, half, len(items) - 1))
  return merge(left, right)
end

print(sort([5, 2, 9, 3, 8, 6]))
