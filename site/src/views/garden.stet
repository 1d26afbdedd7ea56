// Every plan as a tulip, on one stem for each source that has held it up.
import ./backdrop { Backdrop, BuriedMoney }
import ./falling { fall_delay_ms }
import ./garden_layout { place, stem_path, strip_around, two_lines }
import ./tulip { Tulip, TulipIcon }
import ../dialogs
import ../rules/outlook { Outlook, Standing }
import ../state
import ../story/status { standing_name, status_of }

pub view Garden() {
  live is_crash = state.winter.phase() == :crash

  // Where the garden isn't beside the table, the plans would fall out of sight. A new width can
  // hide them again, but a phone's height also changes when it's merely scrolled.
  task show_the_crash {
    run while @is_crash

    await next_draw()
    loop {
      if Window.matches_media("(width < 62rem)") {
        Window.scroll_into_view("falling")
        Window.scroll_to("garden")
      }

      window_width = Window.size().0
      while Window.size().0 == window_width { await Window.wait_for(["resize"]) }
    }
  }

  (left, width) = strip_around(state.crashed)

  <figure id="garden" class="garden" class.crash={@is_crash} style.--falling-width="{width}">
    <div class="scroller">
      <svg class="bed" viewBox="0 0 1000 640" role="group" aria-label="The garden of plans">
        <Backdrop/>
        if @is_crash {
          <rect id="falling" x={left} width={width} height="640" fill="none"/>
        }
        for outlook in state.outlooks { <Stems outlook={outlook}/> }
        <BuriedMoney/>
        for outlook in state.outlooks {
          (x, y) = place(outlook.plan)
          <g transform="translate({x} {y})" style.--delay="{fall_delay_ms(outlook.plan)}ms">
            if outlook.standing != :unheard {
              <Flower outlook={outlook}/>
            } else if state.winter.phase() != :spring {
              <path
                class="star"
                d="M0 -25L1.4 -21.4L5 -20L1.4 -18.6L0 -15L-1.4 -18.6L-5 -20L-1.4 -21.4Z"
                style.animation-delay="{x * -37}ms"
              />
            }
          </g>
        }
      </svg>
    </div>
    <Legend/>
  </figure>
}

view Stems(outlook: Outlook) {
  if outlook.standing == :unheard { return }
  <g data-stems={outlook.plan.name} style.--delay="{fall_delay_ms(outlook.plan)}ms">
    for support in outlook.supports {
      if support.footing is :absent | :too_late { continue }
      <path class="stem {support.footing.name}" d={stem_path(support.source, outlook.plan)}/>
    }
  </g>
}

view Flower(outlook: Outlook) {
  plan = outlook.plan
  (first, second) = two_lines(plan.title)

  <g
    class="flower {outlook.standing.name}"
    data-plan={plan.name}
    role="button"
    tabindex="0"
    on.click={dialogs.open_plan(plan)}
    on.keydown.enter.prevent={dialogs.open_plan(plan)}
    on.keydown.space.prevent={dialogs.open_plan(plan)}
    aria-label="{plan.title}: {status_of(state.winter, outlook)}"
  >
    <rect class="reach" x="-42" y="-58" width="84" height="110" rx="14"/>
    <Tulip standing={outlook.standing} owner={plan.owner}/>
    match outlook.standing {
      :at_risk | :safe => <text class="weeks-left" y="-13">"{state.winter.weeks_left(plan)}"</text>
      :asked => <text class="weeks-left" y="-9">"?"</text>
      else => {}
    }
    <rect class="tag" x="-30" y="14" width="60" height="33" rx="8"/>
    <text y="27">{first}</text>
    <text y="42">{second}</text>
  </g>
}

view Legend() {
  <figcaption>
    for standing in [Standing.postponed, :at_risk, :safe, :done, :collapsed] {
      <span>
        <TulipIcon standing={standing} owner={:lijsbet}/>
        {standing_name(standing)}
      </span>
    }
    <p>
      "A bud’s number is the weeks that it still needs. Choose any flower to see what holds it up."
    </p>
  </figcaption>
}
