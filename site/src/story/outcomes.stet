// A line for each way that a plan can go. Each has to be true whichever source held the plan up,
// and whichever comes after it has fallen.
import ../rules/household { Stage }
import ../rules/plans { Plan }

pub fn outcome(plan: Plan, stage: Stage) -> Text {
  match stage {
    :unheard => "Nobody has thought of it."
    :asked => "{plan.owner.title} is waiting for your answer."
    :postponed => "{plan.owner.title} asked, and you said not yet."
    :under_way => beginning(plan)
    :done => deed(plan)
    :collapsed => ruin(plan)
  }
}

table beginning(plan: Plan) -> Str {
  :wedding        => "The banns are being read for Lijsbet and Harmen."
  :apprenticeship => "Pieter goes to the printer’s every morning before light."
  :roof           => "The tiles are ordered, and Trijn is counting the days."
  :shop           => "Maritge is having shelves put up."
  :brother        => "The regents are considering Wim’s case."
  :coach          => "The coachbuilder has made a start on the wheels."
  :portrait       => "Everyone is sitting very still on Thursdays."
  :house          => "The notary is drawing up the deed, slowly."
  :press          => "The press is coming from Leiden, a piece at a time."
  :manor          => "Joris is having the moat measured."
  :mare           => "Joris is taming a mare that nobody wants, to pull the coach."
  :notice         => "Joris has given notice. A gentleman doesn’t roll barrels."
  :dancing        => "Maritge is learning to dance, since there’ll be room for it."
  :bed            => "Lijsbet is carving a bedstead for a home of her own."
  :lace           => "With no wedding to plan, Lijsbet has taken up the bobbins."
  :peace          => "Trijn has written to her sister Aagje, purely in order to boast."
  :thatch         => "Trijn is having the thatch pulled off, ready for the tiles."
  :attic          => "Neel is clearing the attic, to make a bedroom of it."
  :stall          => "With no shop in sight, Maritge is angling for a market stall."
  :reading        => "With so much paper about, Neel has started on her letters."
  :sea            => "With no trade to learn, Pieter has been talking to a ship’s recruiter."
  :pamphlet       => "Pieter is writing a pamphlet on the tulip trade, to print himself."
  :carting        => "Joris is looking for loads, just to keep the mare exercised."
  :suitor         => "The dancing master has started walking Maritge home."
  :quilt          => "Trijn is piecing a quilt to fit the new bedstead."
  :pupils         => "The neighbours’ girls have asked Lijsbet to show them lace."
  :visit          => "Trijn supposes that her sister Aagje might come to stay."
  :teaching       => "Neel is passing on each new letter to the orphans."
  :stars          => "Pieter lies out in the snow at night, learning to steer."
  :ballad         => "Maritge is rhyming a ballad for the back of Pieter’s pamphlet."
}

table deed(plan: Plan) -> Str {
  :wedding        => "Lijsbet and Harmen are married."
  :apprenticeship => "Pieter has learned to set type, and will never want for work."
  :roof           => "The roof is tiled, and Trijn sleeps dry."
  :shop           => "The shop is open, with Maritge’s name over the door."
  :brother        => "Wim has come home to Neel. He eats like a horse."
  :coach          => "Joris has his coach, gilt wheels and all."
  :portrait       => "The portrait is hung. Everyone in it looks rich."
  :house          => "Lijsbet has the keys, and all eleven windows."
  :press          => "Pieter has a press of his own, in the scullery."
  :manor          => "Joris is lord of forty acres and a moat."
  :mare           => "The mare is tame, and follows Joris about like a dog."
  :notice         => "Joris has left the brewery, with a speech that rules out going back."
  :dancing        => "Maritge can dance. She does it in the kitchen."
  :bed            => "Lijsbet’s bedstead is finished, with tulips on every post."
  :lace           => "Lijsbet can make lace fine enough to live on."
  :peace          => "Aagje wrote back. After nineteen years, the sisters are speaking."
  :thatch         => "The old thatch is off, and has been burned."
  :attic          => "The attic is a bedroom, and Neel has a door that shuts."
  :stall          => "Maritge has a stall on Saturdays, and owes nobody for it."
  :reading        => "Neel can read."
  :sea            => "Pieter has signed the Company’s articles. He sails in May."
  :pamphlet       => "Pieter’s pamphlet is out. It’s the only tulip paper that sells."
  :carting        => "Joris has a carter’s round, and whistles on it."
  :suitor         => "The dancing master has asked, and Maritge has said yes."
  :quilt          => "The quilt is finished. Trijn’s own wedding dress is in it."
  :pupils         => "Lijsbet has five pupils, who call her Mistress."
  :visit          => "Aagje has come to stay. The sisters quarrel happily all day."
  :teaching       => "Nine orphans can write their names, because of Neel."
  :stars          => "Pieter knows the stars, and can’t be lost on a clear night."
  :ballad         => "All Haarlem is singing Maritge’s ballad."
}

table ruin(plan: Plan) -> Str {
  :wedding        => "The wedding is off. Harmen is back in the lane."
  :apprenticeship => "The printer has sent Pieter home, half taught."
  :roof           => "The tiler has taken his ladder away."
  :shop           => "The shop is to let again, with Maritge’s shelves in it."
  :brother        => "The regents are keeping Wim. He had already packed."
  :coach          => "The coach will never be more than its wheels."
  :portrait       => "The painter has scraped you all off, and is doing a cheese."
  :house          => "Somebody else will look out of the eleven windows."
  :press          => "The press is going back to Leiden, a piece at a time."
  :manor          => "The swans of Heemstede will never know Joris."
  :mare           => "The mare has gone back to the dealer, still biting."
  :notice         => "Joris has taken back his notice, just in time."
  :dancing        => "Maritge has given up her dancing lessons, halfway through the pavane."
  :bed            => "Lijsbet has put away her chisels. The bedstead has three legs."
  :lace           => "Lijsbet has dropped her bobbins to plan a wedding."
  :peace          => "Trijn has had to eat her words, and has stopped writing to Aagje."
  :thatch         => "The old thatch has been hastily put back."
  :attic          => "The lumber has gone back up to the attic."
  :stall          => "Maritge has let the stall go, for the sake of the shop."
  :reading        => "Neel has given up her letters. She had got as far as M."
  :sea            => "Pieter has told the recruiter that he’d rather be a printer."
  :pamphlet       => "Pieter has given up his pamphlet, in the middle of a sentence."
  :carting        => "Without a mare, Joris has nothing to cart with."
  :suitor         => "With no lessons, the dancing master has no excuse to call."
  :quilt          => "With no bed to cover, the quilt is back in the rag bag."
  :pupils         => "The neighbours’ girls have been sent home."
  :visit          => "Aagje won’t be coming after all."
  :teaching       => "Neel has no more letters to give the orphans."
  :stars          => "Pieter has come in from the snow."
  :ballad         => "With no pamphlet, Maritge’s ballad stays in the drawer."
}
