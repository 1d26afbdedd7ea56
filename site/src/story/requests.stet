// What people say when they ask, and when they're answered. Only requests have these lines.
import ../rules/answers { Answer }
import ../rules/plans { Plan }

pub table plea(plan: Plan) -> Str {
  :wedding        => "Harmen has asked me three times, and three times I’ve said we can’t afford it. Can’t we now?"
  :apprenticeship => "The printer on the Markt will take me on. He only wants his fee, and he’s heard about our bulb."
  :roof           => "It rained in my bed again. I should like to lie under tiles once before I lie under the church floor."
  :shop           => "There’s a shop to let by the bleaching fields. I’d be someone again, and not just someone’s widow."
  :brother        => "My brother Wim is six, and still in the orphanage. The regents would let him go, if someone paid for his keep."
  :coach          => "People of our standing do not walk. I’ve seen a coach with gilt wheels. It’s practically an economy."
  :portrait       => "A pupil of Master Hals will paint all of us together. Who knows how long there will be an all of us?"
  :house          => "There’s a house on the Spaarne with eleven windows. I’ve only looked at it. Four times."
  :press          => "A whole press is for sale, type and all! Everyone in Haarlem has something to say, and I could charge them for it."
  :manor          => "Forty acres at Heemstede, with a moat. At this rate it would be reckless not to."
  else            => ""
}

pub fn reply(plan: Plan, answer: Answer) -> Str {
  if answer == :postpone { sigh(plan) } else { thanks(plan) }
}

table thanks(plan: Plan) -> Str {
  :wedding        => "I must tell Harmen. He’s been standing in the lane since noon."
  :apprenticeship => "I’ll have ink to the elbows, you’ll see."
  :roof           => "Good. I shall give the bucket to the poor."
  :shop           => "My own name over a door!"
  :brother        => "He hardly eats anything. I’ll see that he doesn’t."
  :coach          => "You may wave to me whenever you like."
  :portrait       => "He can leave out my chin. The second one."
  :house          => "Eleven windows. I shall look out of them all."
  :press          => "You shall have your name in capitals."
  :manor          => "I’ve always felt that I was meant to have swans."
  else            => ""
}

table sigh(plan: Plan) -> Str {
  :wedding        => "Then I’d better find something to do with my hands."
  :apprenticeship => "Never mind. I hear the Company takes boys for nothing."
  :roof           => "I’ll move the bed again."
  :shop           => "Well. One can sell linen without a door."
  :brother        => "No, of course. I shouldn’t have asked."
  :coach          => "I shall walk, then. Conspicuously."
  :portrait       => "I’ll try to keep."
  :house          => "They’d only have needed washing."
  :press          => "Somebody with no ideas will get it."
  :manor          => "It’s quite a small moat."
  else            => ""
}
