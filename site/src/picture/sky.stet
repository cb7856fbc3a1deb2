// The sky and its weather.
import browser
import math { tau }
import ./camera { Frame }
import ./geometry { ramp, rgb, scatter }
import ./motion { Air }
import ./pen { Pen, dot, line, place_at, shape }

pub fn draw_sky(pen: Pen, frame: Frame, air: Air, time: F64) {
  high = rgb(0x7cc0e4).toward(rgb(0xf6c46e), air.heat * air.heat).toward(rgb(0xa9c0cf), air.cloud)
  low = rgb(0xeaf4dc).toward(rgb(0xfff0c2), air.heat).toward(rgb(0xe4ebe4), air.cloud)
  wash = pen.create_linear_gradient(0, frame.top, 0, -40)
  wash.add_color_stop(0, high.toward(rgb(0x46566e), air.rain).css())
  wash.add_color_stop(1, low.toward(rgb(0x93a5ae), air.rain).css())
  pen.fill_style = wash
  pen.fill_rect(frame.left, frame.top, frame.width(), frame.height())
  draw_sun(pen, frame, air, time)
  draw_clouds(pen, frame, air, time)
}

fn draw_sun(pen: Pen, frame: Frame, air: Air, time: F64) {
  x = frame.left + frame.width() * (0.5 + 0.39 * air.sun_place)
  y = frame.top + 52.0 + 32.0 * air.sun_place.abs()
  place_at(pen, x, y, 0.9 + 0.3 * air.heat, time * 0.08, () => {
    pen.global_alpha = ramp(air.cloud, 0.6, 0.1)
    dot(pen, "#fff6cf40", 0.0, 0.0, 84.0)
    for _ in 0..14 {
      pen.rotate(tau / 14.0)
      shape(pen, "#ffd964", "M-7 -44 Q0 -84 7 -44z")
    }

    dot(pen, rgb(0xffd24d).toward(rgb(0xff9a33), air.heat).css(), 0.0, 0.0, 38.0)
  })
}

const cloud_path =
  "M-80 20 a24 24 0 0 1 6 -46 a36 36 0 0 1 62 -22 a30 30 0 0 1 52 18 a26 26 0 0 1 36 50z"

fn draw_clouds(pen: Pen, frame: Frame, air: Air, time: F64) {
  color = rgb(0xffffff).toward(rgb(0x66748a), air.rain).css()
  for cloud in 0..11 {
    drift = (F64(cloud) * 0.382 + time * (0.003 + 0.004 * scatter(cloud, 1))).floor_mod(1.0)
    x = frame.left - 140.0 + drift * (frame.width() + 280.0)
    y = frame.top * (0.82 - 0.32 * scatter(cloud, 2))
    place_at(pen, x, y, 0.6 + 0.6 * scatter(cloud, 3) + 0.4 * air.rain, 0.0, () => {
      // Two clouds stay on a fine day, and the rest gather one by one.
      pen.global_alpha = 0.85 * ramp(air.cloud * 11.0 + 2.4 - 2.4 * air.heat - F64(cloud), 0.0, 1.0)
      shape(pen, color, cloud_path)
    })
  }
}

pub fn draw_rain(pen: Pen, frame: Frame, air: Air, time: F64) {
  var streaks = ""
  for drop in 0..(air.rain * 170.0).to_int_clamped() {
    fall = (scatter(drop, 4) + time * (1.1 + scatter(drop, 5))).floor_mod(1.0)
    x = frame.left + (frame.width() + 90.0) * scatter(drop, 6) - 90.0 * fall
    streaks.add("M{x} {frame.top * (1.0 - fall)} l4 -20")
  }

  line(pen, "#eaf5ffb0", 2.0, streaks)
}
