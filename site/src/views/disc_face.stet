// A disc as it looks in the hand: its plastic, and the doodle on it.
import icons { Icon }
import ../rules/disc { Doodle, Looks }

table drawing_of(doodle: Doodle) -> icons.Drawing {
  :fish   => icons.fish
  :bone   => icons.bone
  :moon   => icons.moon
  :ghost  => icons.ghost
  :wren   => icons.bird
  :snail  => icons.snail
  :crown  => icons.crown
  :anchor => icons.anchor
  :heart  => icons.heart
  :bolt   => icons.zap
  :rabbit => icons.rabbit
  :sun    => icons.sun
  :clover => icons.clover
  :rocket => icons.rocket
  :cat    => icons.cat
  :turtle => icons.turtle
}

pub view DiscFace(looks: Looks) {
  <span class="face" style.background-color={looks.plastic.color}>
    <Icon name={drawing_of(looks.doodle)}/>
  </span>
}
