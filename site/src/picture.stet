// Draws the state of play over the scenery.
import browser
import math { pi }
import ./draw/pen { Color, Pen }
import ./draw/signs
import ./draw/waiter { Pose }
import ./game

pub fn draw(pen: Pen, seconds: F64) {
  if game.phase == :night { draw_darkness(pen) } else { draw_morning(pen, seconds) }
}

fn draw_darkness(pen: Pen) {
  pen.reset_transform()
  pen.fill_style = Color(8.0, 10.0, 48.0).css(0.5 * (game.night_left * pi).sin())
  pen.fill_rect(0, 0, pen.canvas.width, pen.canvas.height)
}

fn draw_morning(pen: Pen, seconds: F64) {
  signs.draw(pen, game.morning.round, game.lap.run, 0.5 + 0.5 * (seconds * 4.0).sin())
  waiter.draw(pen, player_pose(), waiter.livery)
}

fn player_pose() -> Pose {
  Pose {
    position: game.lap.run.position_at(game.shown_ticks),
    heading: game.lap.skater.heading,
    stride: if game.lap.skater.is_pushing { (game.shown_ticks / 5.0).sin() } else { 0.0 },
  }
}
