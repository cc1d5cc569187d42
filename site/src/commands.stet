// The buttons and keys that aren't aimed at a place in the house.
import extra/gestures { Motion }
import widgets/shortcuts { Command }
import ./orders
import ./tools { Tool }
import ./viewpoint

pub table Pace | label: Str | speed: F64 {
  paused       | "Pause"    | 0.0
  normal       | "Play"     | 1.0
  fast         | "Hurry"    | 4.0
}

type Action = choose(Tool) | pause_or_play | hurry_or_play | stop_following | put_back

// Someone who has asked for less motion gets a still picture, until they press Play.
pub var pace: Pace = if Window.matches_media("(prefers-reduced-motion: reduce)") {
  :paused
} else {
  :normal
}

var listener = shortcuts.Listener()

live commands = Tool.all.map(tool => Command {
  id: Action.choose(tool),
  label: tool.label,
  keys: tool.key,
})
  + [
    Command { id: Action.pause_or_play, label: "Pause", keys: "p" },
    Command { id: Action.hurry_or_play, label: "Hurry", keys: "h" },
    Command { id: Action.stop_following, label: "Stop following", keys: "escape" },
    Command { id: Action.put_back, label: "Put back", keys: "u" },
  ]

pub fn set_pace(pace: Pace) { @pace = pace }

pub fn press_key(event: KeyEvent) {
  // gestures.key leaves the keys to whatever has the focus, but no button has a use for these.
  for_the_house = KeyEvent { ..event, target_is_self: true }
  camera = viewpoint.camera()
  if gestures.key(for_the_house, camera.width, camera.height) is some(motion) {
    event.prevent_default()
    viewpoint.steer(motion, camera)
  }

  action = @listener.press(event, @commands) else return
  if event.repeat { return }
  match action {
    :choose(tool) => tools.choose(tool)
    :pause_or_play => @pace = if @pace == :paused { :normal } else { :paused }
    :hurry_or_play => @pace = if @pace == :fast { :normal } else { :fast }
    :stop_following => orders.give(:stop_following)
    :put_back => orders.give(:put_back)
  }
}

pub fn zoom_by(scale: F64) {
  camera = viewpoint.camera()
  viewpoint.steer(Motion { x: camera.width / 2.0, y: camera.height / 2.0, scale }, camera)
}
