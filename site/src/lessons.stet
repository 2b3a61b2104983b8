// The advice that's shown as each new thing turns up.
import ./rules/arena { Block }
import ./rules/journey { Journey }

pub table Lesson | words: Str                                        | keys: Str {
  jump           | "Run and jump to catch the lower dewdrop."        | "← → Space"
  climb          | "Jump at the wall, and keep jumping to climb it." | "→ Space"
  dash           | "The arrows mark thin walls. Get level with one, and dash through." | "X"
  dash_down      | "That’s every drop. Aim down, and dash to the green checkpoint." | "↓ X"
  flee           | "The drill is after you now. Dash down, and stay out of red squares." | "↓ X"
  dash_up        | "You can dash upward too, if you’re near the ceiling." | "↑ X"
  jammed         | "Bits are jammed in some holes. Find a way around them." | ""
  beat           | "These bits keep a beat. Cross just after they pull out." | ""
  caught         | "Caught! You keep your dewdrops."                 | ""
}

pub fn lesson_for(journey: Journey) -> Lesson? {
  if journey.level.state is :caught(_) { return :caught }
  drops = journey.level.drops_left
  match try journey.hideout.chapter() {
    :first_cut => first_lesson(drops)
    :pursuit if drops.size == 4 => :flee
    :pursuit if drops.is_empty() => :dash_up
    :long_drop if 1 <= drops.size <= 2 => :jammed
    :on_the_beat if drops.size == 3 => :beat
    else => none
  }
}

// Each drop of the first level teaches one move.
fn first_lesson(drops: [Block]) -> Lesson {
  if drops.has(Block { x: 5, y: 5 }) { return :jump }
  if drops.has(Block { x: 5, y: 3 }) { return :climb }
  if drops.is_empty() { :dash_down } else { :dash }
}
