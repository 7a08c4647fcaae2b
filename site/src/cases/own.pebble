def factorial(n)
  if n == 0
    return 1
  end
  return n * factorial(n - 1)
end

for n in 1 to 5
  print(n, "factorial is", factorial(n))
end
