// A waiter on skates, from above.
import browser
import ./pen { Pen, disc, line, oval }
import ../rules/vector { Vector }

pub data Uniform { jacket: Text, trousers: Text, skin: Text, hair: Text }

pub const livery = Uniform {
  jacket: "#f0413f",
  trousers: "#141a2e",
  skin: "#f6cba4",
  hair: "#3a2418",
}

pub const ghostly = Uniform {
  jacket: "#d9ccff",
  trousers: "#b3a3f0",
  skin: "#fff",
  hair: "#f4efff",
}

// `stride` swings between -1 and 1 as the skater pushes off from each foot in turn.
pub data Pose { position: Vector, heading: F64, stride: F64 }

pub fn draw(pen: Pen, pose: Pose, uniform: Uniform) {
  disc(pen, pose.position + Vector(0.2, 0.7), 2.0, "rgb(4 18 44 / 0.25)")
  pen.save()
  pen.translate(pose.position.x, pose.position.y)
  pen.rotate(pose.heading)
  pen.scale(1.2, 1.2)
  for side in [-1.0, 1.0] { draw_leg(pen, side, max(pose.stride * side, 0.0), uniform) }
  pen.rotate(pose.stride * 0.16)
  line(pen, [Vector(0.0, -1.2), Vector(-1.3, -1.5 - pose.stride * 0.4)], 0.7, uniform.jacket)
  oval(pen, Vector {}, 1.15, 1.75, "#fff")
  oval(pen, Vector {}, 1.0, 1.6, uniform.jacket)
  disc(pen, Vector(0.4, 0.0), 0.72, uniform.skin)
  disc(pen, Vector(0.12, 0.0), 0.68, uniform.hair)
  draw_tray(pen, Vector(1.0, 1.25))
  pen.restore()
}

fn draw_leg(pen: Pen, side: F64, stretch: F64, uniform: Uniform) {
  foot = Vector(-1.0 - stretch * 1.2, side * (0.55 + stretch * 0.8))
  line(pen, [foot, foot + Vector(-0.9, side * stretch * 0.4)], 0.28, "#fff")
  line(pen, [Vector(0.0, side * 0.5), foot], 0.72, uniform.trousers)
}

fn draw_tray(pen: Pen, center: Vector) {
  disc(pen, center, 1.0, "#f3f6fa")
  disc(pen, center, 0.74, "#aebccb")
  disc(pen, center, 0.22, "#ffd166")
}
