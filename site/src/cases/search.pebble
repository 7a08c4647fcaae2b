# Returns -1 if the number isn't in the list.
def find(sorted, wanted)
  low = 0
  high = len(sorted)
  while low <= high
    middle = (low + high) / 2
    if sorted[middle] == wanted
      return middle
    else if sorted[middle] < wanted
      low = middle + 1
    else
      high = middle - 1
    end
  end
  return -1
end

primes = [2, 3, 5, 7, 11, 13]
print(find(primes, 5), find(primes, 17))
