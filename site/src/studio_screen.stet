// Where the player poses two hands to make a new animal.
import ./portrait { Portrait, Traits }
import ./rules/hand { Finger, Joint, Side, limits }
import ./rules/look
import ./rules/patterns { Pattern }
import ./rules/prose { capitalized }
import ./stage { Stage }
import ./studio
import ./studio_scene

pub view StudioScreen(on.introduce) {
  // A pull that was under way when this screen last went never heard its own end.
  task forget_old_gestures { studio.drop_grip() }

  <div class="screen">
    <div class="stage dragged">
      <Stage
        aria-label="Two hands to pose, beside their shadow"
        on.frame={studio_scene.paint(value)}
        on.pointerdown={studio.grab(event)}
        on.pointermove={studio.drag(event)}
        on.pointerup={studio.release(event)}
        on.pointercancel={studio.release(event)}
      />
      <p class="caption" role="status">
        if studio.strays.is_empty() {
          "Drag a fingertip to bend it, a palm to turn it, or a wrist to slide it."
        } else {
          "Drag the green fingertips into their rings: {studio.strays.size} to go."
        }
      </p>
    </div>
    <aside class="panel">
      <h2>"Pose a new friend"</h2>
      <Patterns/>
      <div class="verdict" role="status">
        <h3>"This shadow is {studio.seen.species.with_article()}"</h3>
        <Traits look={studio.seen}/>
      </div>
      <button class.primary={studio.strays.is_empty()} on.click={on.introduce()}>
        "Introduce the {studio.seen.species.title}"
      </button>
      if studio.draft != studio.guide {
        <button on.click={studio.finish_pose()}>"Finish the pose for me"</button>
      }
      if studio.can_bring_back {
        <button on.click={studio.bring_back()}>"Bring back my pose"</button>
      }
      <details>
        <summary>"Move one joint at a time"</summary>
        <JointControls/>
      </details>
    </aside>
  </div>
}

view Patterns() {
  <div class="patterns" role="group" aria-label="Poses to copy">
    for pattern in Pattern.all {
      <button
        class="plain tile"
        aria-pressed={pattern == studio.pattern}
        on.click={studio.begin_friend(:classic(pattern))}
      >
        <Portrait look={look.of(pattern.hands())}/>
        {capitalized(pattern.name)}
      </button>
    }
  </div>
}

view JointControls() {
  var finger = Finger.thumb

  <div class="joints">
    <div class="row">
      <div class="segmented" role="group" aria-label="Hand">
        for side in Side.all {
          <button aria-pressed={side == studio.side} on.click={studio.select(side)}>
            {capitalized(side.name)}
          </button>
        }
      </div>
      <button class="small" on.click={studio.flip()}>"Flip it over"</button>
    </div>
    <Slider label="Turn" joint={:turn}/>
    <Slider label="Reach" joint={:reach}/>
    <Slider label="Shift" joint={:shift}/>
    <select aria-label="Finger" value={edit @finger}>
      for each in Finger.all {
        <option value={each.name}>{capitalized(each.label)}</option>
      }
    </select>
    <Slider label="Knuckle" joint={:knuckle(@finger)}/>
    <Slider label="Curl" joint={:curl(@finger)}/>
  </div>
}

view Slider(label: Str, joint: Joint) {
  <label>
    {label}
    <input
      type="range"
      key={joint}
      min={limits(joint).low}
      max={limits(joint).high}
      value={studio.draft.hand(studio.side).at(joint)}
      on.input={studio.set(joint, value)}
    />
  </label>
}
