// The buttons under the title, and what they open.
import icons { Icon }
import ../session
import ../sound
import ./all_notes { AllNotes }
import ./help { Help }
import ./leaf { Leaf }
import ./scorecard { Scorecard }

type Opened = nothing | notebook | scorecard | help

pub view Toolbar() {
  var opened = Opened.nothing

  fn close() { @opened = :nothing }

  <div class="toolbar">
    <button class="ghost small" on.click={@opened = :notebook}>
      <Icon name={icons.notebook}/>"All notes"
    </button>
    <button class="ghost small" on.click={@opened = :scorecard}>
      <Icon name={icons.flag}/>"Scores"
    </button>
    <button class="ghost small" on.click={@opened = :help}>
      <Icon name={icons.signpost}/>"Help"
    </button>
    <button
      class="ghost small icon"
      aria-label={if sound.is_on { "Mute" } else { "Unmute" }}
      on.click={sound.toggle()}
    >
      <Icon name={if sound.is_on { icons.volume_2 } else { icons.volume_x }}/>
    </button>
  </div>
  match @opened {
    :nothing => {}
    :notebook => <Leaf title="The notebook" is_wide={true} on.close={close()}><AllNotes/></Leaf>
    :scorecard => <Leaf title="Round {session.round}" on.close={close()}><Scorecard/></Leaf>
    :help => <Leaf title="How to play" is_wide={true} on.close={close()}>
      <Help on.start_over={close()}/>
    </Leaf>
  }
}
