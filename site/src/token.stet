// A piece, drawn as a round counter with its emblem on top.
import icons { Icon }
import ../../share/board { Emblem, Side }

pub view Token(emblem: Emblem, side: Side = :white, is_protected: Bool = false) {
  <span class="token {side.name}" class.protected={is_protected} data-emblem={emblem.name}>
    <Icon name={picture(emblem)}/>
  </span>
}

table picture(emblem: Emblem) -> icons.Drawing {
  :crown    => icons.crown
  :castle   => icons.castle
  :shield   => icons.shield
  :sword    => icons.sword
  :mail     => icons.mail
  :bike     => icons.bike
  :ship     => icons.ship
  :anchor   => icons.anchor
  :bird     => icons.bird
  :rabbit   => icons.rabbit
  :turtle   => icons.turtle
  :cat      => icons.cat
  :dog      => icons.dog
  :fish     => icons.fish
  :snail    => icons.snail
  :squirrel => icons.squirrel
  :feather  => icons.feather
  :flame    => icons.flame
  :gem      => icons.gem
  :star     => icons.star
  :moon     => icons.moon
  :bell     => icons.bell
  :sprout   => icons.sprout
  :ghost    => icons.ghost
}
