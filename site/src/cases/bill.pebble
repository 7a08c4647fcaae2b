def discounted(price, percent)
  saving = percent / 100 * price
  return price - saving
end

def total(prices)
  sum = 0
  for i in 0 to len(prices) - 1
    sum = sum + prices[i]
  end
  return sum
end

basket = [15, 40, 200]
basket[2] = discounted(basket[2], 25)
print("To pay:", total(basket))
