# Only 1 and itself divide a prime.
def is_prime(n)
  prime = true
  for d in 2 to n
    if n % d == 0
      prime = false
    end
  end
  return prime
end

for number in [9, 7]
  if is_prime(number)
    print(number, "is prime")
  else
    print(number, "is not prime")
  end
end
