# You can climb one stair or two at a time.
def ways(n)
  if n <= 1
    return n
  end
  small = ways(n - 1)
  big = ways(n - 2)
  return small + big
end

print("Ways up 5 stairs:", ways(5))
