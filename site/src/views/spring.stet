// The spring chronicle, with a chapter for each person.
import ./cottage { Cottage }
import ./sitter { Sitter }
import ./tulip { TulipIcon }
import ../rules/plans { Person, Plan }
import ../state
import ../story/calendar { guilders }
import ../story/chronicle { Chapter, chapter_of, tally_of }
import ../story/outcomes { outcome }

pub view Chronicle() {
  <Cottage/>
  <Opening/>
  <div class="chapters">
    for person in Person.all {
      <ChapterCard chapter={chapter_of(state.household, person)}/>
    }
  </div>
  <Closing/>
}

view Opening() {
  bulb = state.household.bulb
  tally = tally_of(state.winter)

  <section class="opening">
    <p class="eyebrow">"April 1637"</p>
    <h2 tabindex="-1" autofocus>"The Spring Chronicle"</h2>
    <p class="aside">
      "The bulb that was once worth {guilders(bulb.peak)} has come up. It is a very nice tulip. "
      if bulb.sales.is_empty() {
        "It never brought in a single coin, and this is what it did."
      } else {
        "It brought in {guilders(bulb.earnest_paid())} of earnest money, and the stranger never "
        "came back with the other {guilders(bulb.never_paid())}. This is what it did."
      }
    </p>
    <dl class="tally">
      <div class="finished">
        <dt>"begun with the bulb, and done"</dt><dd>"{tally.bulb_done}"</dd>
      </div>
      <div class="fallen"><dt>"begun with the bulb, and lost"</dt><dd>"{tally.bulb_lost}"</dd></div>
      <div class="standing">
        <dt>"begun without it, and done"</dt><dd>"{tally.other_done}"</dd>
      </div>
      <div class="fallen"><dt>"begun without it, and lost"</dt><dd>"{tally.other_lost}"</dd></div>
    </dl>
  </section>
}

view ChapterCard(chapter: Chapter) {
  person = chapter.person

  <article class="chapter {person.name}">
    <header>
      <svg viewBox="-44 -44 88 88" aria-hidden="true">
        <Sitter person={person} mood={chapter.verdict.mood}/>
      </svg>
      <hgroup>
        <h3>"{person.title} " <small>{person.relation}</small></h3>
        <p class="verdict">{chapter.verdict.words}</p>
      </hgroup>
    </header>
    <ul>
      for plan in chapter.plans { <Line plan={plan}/> }
    </ul>
    <footer>
      <span class="expected-coins">"{guilders(chapter.promised)} promised"</span>
      <span class="real-coins">"{guilders(chapter.spent)} really spent"</span>
      if chapter.debt > 0 {
        <span class="still-owed">"{guilders(chapter.debt)} still owed"</span>
      }
    </footer>
  </article>
}

view Line(plan: Plan) {
  stage = state.household.stage(plan)

  <li class={stage.name}>
    <TulipIcon standing={state.outlook_of(plan).standing} owner={plan.owner}/>
    <p>
      if stage == :postponed {
        "{plan.title} was put off until it was too late."
      } else {
        {outcome(plan, stage)}
      }
      if stage == :done and state.household.begun_on_bulb.has(plan) {
        " " <small>"began with the bulb"</small>
      }
    </p>
  </li>
}

view Closing() {
  unheard = state.household.plans_at(:unheard).size

  <section class="closing">
    if unheard > 0 {
      <p class="aside">
        "Other answers could have led to {unheard.with_noun("plan", "plans")} that nobody thought of."
      </p>
    }
    <button type="button" class="primary" on.click={state.start_over()}>
      "Play another winter"
    </button>
  </section>
}
