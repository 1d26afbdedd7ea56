// What people say when they ask, and when they're answered. Only requests have these lines.
import ../rules/answers { Answer }
import ../rules/household { Household }
import ../rules/plans { Plan }

pub table plea(plan: Plan) -> Str {
  :wedding        => "Harmen has asked me three times, and three times I’ve said we can’t afford it. Can’t we now?"
  :apprenticeship => "The printer on the Markt will take me on. He only wants his fee, and he’s heard about our bulb."
  :roof           => "It rained in my bed again. I should like to lie under tiles once before I lie under the church floor."
  :shop           => "There’s a shop to let by the bleaching fields. I’d be someone again, and not just someone’s widow."
  :brother        => "My brother Wim is six, and still in the orphanage. The regents would let him go, if someone paid for his keep."
  :coach          => "People of our standing do not walk. I’ve seen a coach with gilt wheels. It’s practically an economy."
  :portrait       => "A pupil of Master Hals will paint all of us together. Who knows how long there will be an all of us?"
  :house          => "There’s a house on the Spaarne with eleven windows. I’ve only looked at it. Four times."
  :press          => "A whole press is for sale, type and all! Everyone in Haarlem has something to say, and I could charge them for it."
  :manor          => "Forty acres at Heemstede, with a moat. At this rate it would be reckless not to."
  else            => ""
}

// The household is as the answer has left it.
pub fn reply(household: Household, plan: Plan, answer: Answer) -> Text {
  match answer {
    :postpone => sigh(plan)
    :fund if household.bulb.promises.has(plan) => relief(plan)
    :promise | :fund => thanks(plan)
  }
}

pub fn reply_to_calling_off(household: Household, plan: Plan) -> Text {
  if household.purse.jars.has(plan) { shrug(plan) } else { reproach(plan) }
}

table thanks(plan: Plan) -> Str {
  :wedding        => "I must tell Harmen. He’s been standing in the lane since noon."
  :apprenticeship => "I’ll have ink to the elbows, you’ll see."
  :roof           => "Good. I shall give the bucket to the poor."
  :shop           => "My own name over a door!"
  :brother        => "He hardly eats anything. I’ll see that he doesn’t."
  :coach          => "You may wave to me whenever you like."
  :portrait       => "He can leave out my chin. The second one."
  :house          => "Eleven windows. I shall look out of them all."
  :press          => "You shall have your name in capitals."
  :manor          => "I’ve always felt that I was meant to have swans."
  else            => ""
}

// For real coins behind a plan that was already promised.
table relief(plan: Plan) -> Str {
  :wedding        => "Real coins! Now Harmen’s mother can stop counting our spoons."
  :apprenticeship => "In silver? The printer may even learn my name."
  :roof           => "That’s better. I never cared to sleep under a tulip."
  :shop           => "Then I’ll have the sign done in paint, and not in chalk."
  :brother        => "Then it’s certain? I hadn’t dared to make up his bed."
  :coach          => "Ready money? How quaint. Don’t let the neighbours hear."
  :portrait       => "If we’re paying in silver, he can leave out the wrinkles too."
  :house          => "Then I shall measure for curtains. Eleven pairs."
  :press          => "Real money! I’ll print you a receipt, with a border."
  :manor          => "Since you insist on paying, I shall have the moat deepened."
  else            => ""
}

table sigh(plan: Plan) -> Str {
  :wedding        => "Then I’d better find something to do with my hands."
  :apprenticeship => "Never mind. I hear the Company takes boys for nothing."
  :roof           => "I’ll move the bed again."
  :shop           => "Well. One can sell linen without a door."
  :brother        => "No, of course. I shouldn’t have asked."
  :coach          => "I shall walk, then. Conspicuously."
  :portrait       => "I’ll try to keep."
  :house          => "They’d only have needed washing."
  :press          => "Somebody with no ideas will get it."
  :manor          => "It’s quite a small moat."
  else            => ""
}

// For a promise that's called off, and takes its plan with it.
table reproach(plan: Plan) -> Str {
  :wedding        => "We drank to it. You can go out to the lane and tell Harmen yourself."
  :apprenticeship => "But I’ve told everyone. I’ve even got the apron."
  :roof           => "I brought you up to keep your word. Go and ask the poor for my bucket."
  :shop           => "I had been practising my name, for the door."
  :brother        => "You’ll have to tell him. I can’t. He’s been counting the nights."
  :coach          => "My own flesh and blood! I had already begun waving to people."
  :portrait       => "Then you’ll have to remember me from memory, with both chins."
  :house          => "I wish you’d said no. I had chosen which window was mine."
  :press          => "You shall have your name in very small type."
  :manor          => "And what am I to say to the swans?"
  else            => ""
}

// For a promise that's called off when real coins will see its plan through.
table shrug(plan: Plan) -> Str {
  :wedding        => "Keep your tulip, then. Harmen’s mother only ever believed in the coins."
  :apprenticeship => "So long as the silver stays put, the printer needn’t know."
  :roof           => "Take your word back, by all means. It’s the coins that will keep me dry."
  :shop           => "No matter. It’s my name over the door, and not the tulip’s."
  :brother        => "But the coins are still his? Oh, you did frighten me."
  :coach          => "A coach bought with nothing but money. How very ordinary."
  :portrait       => "He’ll have his silver. He can leave the tulip out of the picture."
  :house          => "The coins are still there? Then I’ll go on hemming curtains."
  :press          => "I’ll print a correction. The press is coming either way."
  :manor          => "Withdraw it, then. The swans prefer cash."
  else            => ""
}
