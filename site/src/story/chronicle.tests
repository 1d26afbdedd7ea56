import ../rules/winters { Grant, played }

test "a late roof leaves Trijn worse off than none, unless coins rescue it" {
  late: List<Grant> = [(3, :roof, :promise)]
  rescued: List<Grant> = [(3, :roof, :promise), (6, :roof, :fund)]
  expect chapter_of(played([], 8).household, :trijn).verdict == :untouched
  expect chapter_of(played(late, 8).household, :trijn).verdict == :roofless
  expect chapter_of(played(rescued, 8).household, :trijn).verdict == :gained
}

test "the coach is never built, but what it does for Joris depends on the time that it had" {
  early: List<Grant> = [(2, :coach, :promise)]
  expect chapter_of(played([(6, :coach, :promise)], 8).household, :joris).verdict == :let_down
  expect chapter_of(played(early, 8).household, :joris).verdict == :jobless
  expect chapter_of(played(early, 9, last_week: 7).household, :joris).verdict == :freed
}
