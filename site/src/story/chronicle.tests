import ../rules/winters { Grant, played }

test "a late roof leaves Trijn worse off than none, unless coins rescue it" {
  late: List<Grant> = [(3, :roof, :promise)]
  rescued: List<Grant> = [(3, :roof, :promise), (6, :roof, :fund)]
  expect chapter_of(played([], 8).household, :trijn).verdict == :untouched
  expect chapter_of(played(late, 8).household, :trijn).verdict == :roofless
  expect chapter_of(played(rescued, 8).household, :trijn).verdict == :gained
}

test "the coach is never built, but what it does for Joris depends on the time that it had" {
  early: List<Grant> = [(2, :coach, :promise)]
  expect chapter_of(played([(6, :coach, :promise)], 8).household, :joris).verdict == :let_down
  expect chapter_of(played(early, 8).household, :joris).verdict == :jobless
  expect chapter_of(played(early, 9, last_week: 7).household, :joris).verdict == :freed
}

test "a deed and a collapse from the bulb are a mixed verdict, and either alone is not" {
  wedding: Grant = (0, :wedding, :promise)
  house: Grant = (4, :house, :promise)
  expect chapter_of(played([wedding, house], 8).household, :lijsbet).verdict == :mixed
  expect chapter_of(played([wedding], 8).household, :lijsbet).verdict == :gained
  expect chapter_of(played([(6, :house, :promise)], 8).household, :lijsbet).verdict == :let_down
}

test "one person's collapse doesn't spoil another's verdict" {
  household = played([(0, :wedding, :promise), (6, :manor, :promise)], 8).household
  expect Person.all.map(person => chapter_of(household, person).verdict)
    == [:gained, :let_down, :gained, :self_made, :self_made, :untouched]
}

test "a chapter lists the deeds, then what collapsed, and then what was put off" {
  grants: List<Grant> = [(0, :wedding, :promise), (3, :roof, :promise)]
  chapter = chapter_of(played(grants, 8).household, :trijn)
  expect chapter.plans == [:peace, :thatch, :quilt, :visit, :roof, :portrait]
  expect (chapter.promised, chapter.spent) == (180, 9)
}
