import ./problem { Problem }
import ./samples { quiz_curve }

const whole_curve = frame.overview(-6.0, 4.0)

fn film_from(start: F64) -> List<Scene> {
  scenes(quiz_curve, newton.follow(Problem(quiz_curve), start), whole_curve)
}

test "a short run has a scene for each step, and a long one skips its middle" {
  expect film_from(-0.7).map(scene => scene.step) == [0, 1, 2, 3, 4, 5, 5]
  expect film_from(0.7).map(scene => scene.step) == [0, 1, 2, 3, 4, 18, 19, 20, 21, 22, 22]
}

test "from any guess, each scene shows its step, and the camera is never lost between them" {
  for hundredths in -300..=300 {
    run = newton.follow(Problem(quiz_curve), F64(hundredths) / 100.0)
    film = scenes(quiz_curve, run, whole_curve)
    for i in 1..film.size - 1 {
      (from, to) = (run.points[film[i].step - 1], run.points[film[i].step])
      shot = shot_at(film, F64(i))
      expect shot.progress == F64(film[i].step)
      expect shot.frame.spot(from, quiz_curve.height(from)).is_in_view()
      expect shot.frame.spot(to, 0.0).is_in_view()

      between = shot_at(film, F64(i) + 0.3).frame
      expect between.width() > 0.0 and between.down(0.0).is_near(40.0, 1e-6)
    }
  }
}

test "the scroll position runs from card to card, and stops at the ends" {
  positions = [0.0, 150.0, 300.0, 900.0].map(line => position_among([100.0, 200.0, 600.0], line))
  expect positions == [0.0, 0.5, 1.25, 2.0]
}
