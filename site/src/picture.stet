// Draws the state of play over the scenery.
import browser
import math { pi }
import ./career
import ./current_challenge
import ./draw/camera { Camera }
import ./draw/name_tag
import ./draw/pen { Color, Pen, disc, ring }
import ./draw/routes
import ./draw/signs
import ./draw/spray { Spray }
import ./draw/waiter { Pose }
import ./game
import ./runs_to_beat
import ./steering
import ./time_lapse

var spray = Spray()

pub fn advance(milliseconds: F64) {
  seconds = milliseconds / 1000.0
  if game.phase == :skating { @spray.kick_up(game.lap.skater, seconds) }
  @spray.settle(seconds)
}

pub fn draw(pen: Pen, camera: Camera, seconds: F64) {
  match game.phase {
    :night => draw_darkness(pen)
    :closed => {
      routes.draw_season(pen, career.records, time_lapse.moment)
      signs.draw_names(pen, career.season.building)
    }
    else => draw_morning(pen, camera, seconds)
  }
}

fn draw_darkness(pen: Pen) {
  pen.reset_transform()
  pen.fill_style = Color(8.0, 10.0, 48.0).css(0.5 * (game.night_left * pi).sin())
  pen.fill_rect(0, 0, pen.canvas.width, pen.canvas.height)
}

fn draw_morning(pen: Pen, camera: Camera, seconds: F64) {
  draw_lines(pen, seconds)
  signs.draw(pen, camera, game.morning.round, game.lap.run, 0.5 + 0.5 * (seconds * 4.0).sin())
  pen.global_alpha = 0.6
  waiter.draw(pen, ghost_pose(), waiter.ghostly)
  pen.global_alpha = 1
  if current_challenge.sender is some(name) {
    name_tag.draw(pen, camera, name, ghost_pose().position)
  }

  @spray.draw(pen)
  waiter.draw(pen, player_pose(), waiter.livery)
  draw_joystick(pen, camera)
}

fn draw_joystick(pen: Pen, camera: Camera) {
  grip = steering.grip else return
  anchor = grip.anchor else return
  ring(pen, camera.to_world(anchor), steering.stick_length / camera.scale, 0.4, "#ffffff70")
  disc(pen, camera.to_world(grip.pixel), 16.0 / camera.scale, "#ffffff70")
}

fn draw_lines(pen: Pen, seconds: F64) {
  if runs_to_beat.dashed_run is some(rival) {
    opacity = if game.phase == :skating { 0.3 } else { 0.75 }
    routes.draw_dashed(pen, rival, seconds, Color(222.0, 208.0, 255.0).css(opacity))
  }

  if runs_to_beat.shows_hint {
    routes.draw_dashed(pen, runs_to_beat.head_waiters_run, seconds, "#ffcd5c")
  }

  routes.draw(pen, game.lap.run, game.shown_ticks, 0.3, "rgb(235 250 255 / 0.55)")
}

fn ghost_pose() -> Pose {
  ticks = min(game.shown_ticks, F64(runs_to_beat.ghost.trail.size))
  Pose {
    position: runs_to_beat.ghost.position_at(ticks),
    heading: runs_to_beat.ghost.heading_at(ticks),
    stride: (ticks / 5.0).sin(),
  }
}

fn player_pose() -> Pose {
  Pose {
    position: game.lap.run.position_at(game.shown_ticks),
    heading: game.lap.skater.heading,
    stride: if game.lap.skater.is_pushing { (game.shown_ticks / 5.0).sin() } else { 0.0 },
  }
}
