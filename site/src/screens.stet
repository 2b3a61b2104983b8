// The words that go with the whole sponge: the title before a descent, and the ending after one.
import icons { Icon }
import widgets/dialog
import ./descent
import ./levels { LevelsButton }
import ./measure
import ./session

pub view Title() {
  <section class="screen">
    <h1>"Down Through " <span>"the Sponge"</span></h1>
    <p class="lead">
      "The drill takes the middle ninth of every square, and then it does it again. "
      "Gather the dewdrops, reach the checkpoint, and shrink into a hole that’s too small for it."
    </p>
    <div class="row">
      <button
        class="primary"
        autofocus
        on.click={if descent.owes_ending { descent.see_ending() } else { descent.go_on() }}
      >
        <Icon name={icons.play}/>
        if descent.owes_ending {
          "See the ending"
        } else if session.depth == 0 {
          "Start"
        } else {
          "Continue at {measure.runner_height(session.depth)}"
        }
      </button>
      <LevelsButton/>
      if descent.owes_ending or session.depth > 0 { <StartOver/> }
    </div>
    <MoveKeys/>
  </section>
}

pub view Ending() {
  live tally = session.game.journey.tally

  <section class="screen" aria-label="The ending">
    <h2>"Her hiding place is " <span>"{measure.hideout_width(session.depth)} wide"</span></h2>
    <p class="lead">
      "It would take {measure.hideouts_across(session.depth)} of them to reach across the sponge. "
      "She’s {measure.likeness(session.depth)}, and the drill has no bit that fine. Not yet."
    </p>
    <dl class="tally">
      <div><dt>"Time"</dt><dd>{measure.clock(@tally.ticks)}</dd></div>
      <div><dt>"Caught"</dt><dd>{@tally.catches.with_noun("time")}</dd></div>
      <div><dt>"Rounds drilled"</dt><dd>"{session.game.journey.round()}"</dd></div>
    </dl>
    <div class="row">
      <button class="primary" autofocus on.click={descent.go_on()}>
        <Icon name={icons.arrow_down}/>"Keep going down"
      </button>
      <LevelsButton/>
      <StartOver/>
    </div>
  </section>
}

pub view MoveKeys() {
  <dl class="moves keys">
    <div><dt>"Run"</dt><dd><kbd>"←"</kbd><kbd>"→"</kbd></dd></div>
    <div><dt>"Jump"</dt><dd><kbd>"Space"</kbd></dd></div>
    <div><dt>"Dash"</dt><dd><kbd>"X"</kbd>"+ any arrow"</dd></div>
  </dl>
}

pub view StartOver() {
  <button on.click={ask_to_start_over()}>"Start over"</button>
}

action ask_to_start_over() {
  skip if running

  detail =
    "She’ll be life size again, and your checkpoints will be forgotten. Your best times are kept."
  if await dialog.confirm(
    "Start over?",
    detail: detail,
    accept: "Forget my progress",
    is_destructive: true,
  ) {
    descent.start_over()
  }
}
