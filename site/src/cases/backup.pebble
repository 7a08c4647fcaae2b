def add_bonus(scores, bonus)
  for i in 0 to len(scores) - 1
    scores[i] = scores[i] + bonus
  end
end

marks = [62, 75, 48]
backup = marks
add_bonus(marks, 10)

print("Before:", backup)
print("After:", marks)
