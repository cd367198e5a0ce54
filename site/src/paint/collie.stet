// How the dog looks, and how she carries herself in each move.
import math { pi }
import ../rules/dog { Coat }
import ../rules/mind { Move }
import ../rules/runner { Runner }
import ./brush { Brush }
import ./figure { Figure }

const white = "#fffdf7"

// Her main color, and that of her ears and legs.
table colors_of(coat: Coat) -> (Str, Str) {
  :black    => ("#26252b", "#1a191e")
  :red      => ("#a4552b", "#82401f")
  :merle    => ("#8793a3", "#3d4350")
  :tricolor => ("#2c2728", "#b9743a")
}

// How high she holds her back, her head and the tip of her tail, and how hard she wags.
data Pose { back: F64, head: F64, tail: F64, wag: F64 }

table pose_for(move: Move) -> Pose {
  :wait or :look_back   => Pose { back: 0.95, head: 1.6, tail: 1.1, wag: 0.35 }
  :flank(_)             => Pose { back: 0.9, head: 1.15, tail: 0.8, wag: 0.05 }
  :walk_up              => Pose { back: 0.8, head: 0.9, tail: 0.35, wag: 0.05 }
  :stare or :face       => Pose { back: 0.66, head: 0.66, tail: 0.25, wag: 0.0 }
  :itch or :rush        => Pose { back: 0.85, head: 0.95, tail: 1.7, wag: 0.4 }
  :lie_down             => Pose { back: 0.38, head: 0.68, tail: 0.12, wag: 0.12 }
  :hesitate or :retreat => Pose { back: 0.7, head: 0.75, tail: 0.05, wag: 0.0 }
}

pub fn paint_dog(brush: Brush, runner: Runner, coat: Coat, clock: F64) {
  (fur, points) = colors_of(coat)
  pose = pose_for(runner.move)
  var figure = Figure(runner.position, runner.heading, 1.32)
  add_legs(edit figure, runner, pose.back, points)

  figure.rod((-0.62, 0.0, pose.back), (-0.1, 0.0, pose.back), 0.37, fur)
  figure.rod((-0.1, 0.0, pose.back), (0.25, 0.0, pose.back), 0.39, fur)
  figure.ball((0.55, 0.0, (2.0 * pose.back + pose.head) / 3.0), 0.39, white)
  if coat == :merle { figure.ball((-0.45, 0.08, pose.back + 0.2), 0.19, points) }

  wag = (clock * 11.0).sin() * pose.wag
  bend = (-1.25, wag * 0.5, (pose.back + pose.tail) / 2.0 - 0.08)
  figure.rod((-0.9, 0.0, pose.back), bend, 0.14, fur)
  figure.rod(bend, (-1.55, wag, pose.tail), 0.16, fur)
  figure.ball((-1.64, wag * 1.1, pose.tail + 0.04), 0.15, white)

  add_head(edit figure, pose.head, fur, points)
  figure.paint_shadow(brush, 0.7, 0.5)
  figure.paint(brush)
}

fn add_legs(edit figure: Figure, runner: Runner, back: F64, color: Str) {
  reach = min(runner.velocity.length() / 6.0, 1.0).sqrt() * 0.5
  for (forward, side, phase) in [
    (0.42, 0.2, 0.0),
    (0.42, -0.2, 0.9),
    (-0.65, 0.22, pi),
    (-0.65, -0.22, pi + 0.9),
  ] {
    swing = if runner.move == :lie_down {
      0.65
    } else {
      (runner.stride * 1.9 + phase).sin() * reach
    }

    paw = (forward + swing, side, 0.08)
    figure.rod((forward, side, back - 0.25), paw, 0.11, if forward > 0.0 { white } else { color })
    figure.ball((paw.0 + 0.06, side, 0.1), 0.12, white)
  }
}

fn add_head(edit figure: Figure, height: F64, fur: Str, points: Str) {
  figure.ball((0.95, 0.0, height), 0.36, fur)
  figure.rod((1.2, 0.0, height - 0.06), (1.45, 0.0, height - 0.1), 0.16, white)
  figure.rod((1.06, 0.0, height + 0.3), (1.24, 0.0, height + 0.08), 0.06, white)
  figure.ball((1.58, 0.0, height - 0.04), 0.08, "#15120f")
  for side in [-1.0, 1.0] {
    figure.rod(
      (0.85, 0.22 * side, height + 0.24),
      (0.86, 0.33 * side, height + 0.37),
      0.125,
      points,
    )
    figure.ball((1.2, 0.18 * side, height + 0.12), 0.07, "#e0a23e")
    figure.ball((1.23, 0.185 * side, height + 0.125), 0.042, "#15120f")
  }
}
