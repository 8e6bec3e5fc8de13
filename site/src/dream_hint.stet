// The hint for the dream that's being walked, which follows the family.
import browser
import worker
import ./home
import ./play
import ./portrait { Portrait }
import ./rules/family { Creature, Id }
import ./rules/friends { Friend }
import ./rules/hints { Hint }
import ./rules/look
import ./rules/species { Species }

data Question { members: List<Creature>, dream: Species }

live question = if play.place is :dream(dream) {
  some(Question { members: home.members, dream })
} else {
  none
}

var answer: (Question, Hint)? = none

// This is none while it's being worked out, so the hint for another dream or family never shows.
live hint = if @answer is some((asked, found)) and asked == @question { some(found) } else { none }

// A large family takes seconds, so the page does the work itself only if no worker can be loaded.
task work_out {
  restart on @question

  asked = @question else return
  found = await worker.run(() => hints.for_dream(asked.members, asked.dream))
  @answer = (asked, found else hints.for_dream(asked.members, asked.dream))
}

// The hint comes at the end of a long panel, and may arrive after it has been opened.
fn bring_into_view() {
  if document.element("details#hint").open { Window.scroll_into_view("hint") }
}

pub view DreamHint(dream: Species, on.walk: Id, on.pair_up: (Id, Id), on.pose: Friend) {
  task follow_answer {
    restart on @hint

    await next_draw()
    bring_into_view()
  }

  <details id="hint" on.toggle={bring_into_view()}>
    <summary>"A hint"</summary>
    <div class="hint" aria-live="polite">
      match @hint {
        none => <p class="muted">"Thinking it over…"</p>
        some(:baby(id)) => {
          name = home.members[id].name
          <p>"{name} can finish this dream."</p>
          if id != play.walker.id {
            <button on.click={on.walk(id)}>"Take {name} to the wall"</button>
          }
        }
        some(:parents(left, right)) => {
          <p>
            "{home.members[left].name}’s left hand and {home.members[right].name}’s right would "
            "make {dream.with_article()}. A birth may change things, so it could take another try."
          </p>
          <button on.click={on.pair_up((left, right))}>"Choose them in the nursery"</button>
        }
        some(:friend(friend)) => <FriendToPose friend={friend} on.pose={on.pose(friend)}/>
      }
    </div>
  </details>
}

view FriendToPose(friend: Friend, on.pose) {
  live kind = if friend is :classic(pattern) { "the classic {pattern.name}" } else { "this friend" }

  <div class="nameplate">
    <Portrait look={look.of(friend.hands())}/>
    <p>"Introduce {@kind}, who has a hand that this dream needs. Then look here again."</p>
  </div>
  <button on.click={on.pose()}>"Pose {@kind}"</button>
}
