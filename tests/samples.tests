// Cars, cameras and other inputs that the tests share.

import sim
import ./plain
import /core/camera { Camera, Mount }
import /core/car { Car }
import /core/encoding { Encoding }
import /core/lens { Lens }
import /core/panels { Panel }
import /core/style { Band }

pub const hatchback = Car { width: 1.8, wheelbase: 2.7, rear_overhang: 0.9, bumper_height: 0.55 }

// It sees the sky, the bumper, and the dark corners outside its lens's circle.
pub const tailgate_camera = Camera {
  width: 161,
  height: 121,
  is_mirrored: true,
  lens: Lens {
    focal_x: 56.0,
    focal_y: 56.0,
    center_x: 80.0,
    center_y: 60.0,
    curve: [-0.03, 0.002, 0.0, 0.0],
    field_of_view_degrees: 190.0,
  },
  mount: Mount { height: 1.0, behind: -0.1, pitch_degrees: 35.0 },
}

pub const readme_camera = Camera {
  width: 1280,
  height: 800,
  is_mirrored: true,
  lens: Lens {
    focal_x: 440.0,
    focal_y: 440.0,
    center_x: 639.5,
    center_y: 399.5,
    curve: [-0.03, 0.002, 0.0, 0.0],
    field_of_view_degrees: 190.0,
  },
  mount: Mount { height: 1.0, behind: -0.1, pitch_degrees: 34.0 },
}

// By a number plate.
pub const low_camera = Camera {
  width: 640,
  height: 480,
  is_mirrored: true,
  lens: Lens {
    ..readme_camera.lens,
    focal_x: 220.0,
    focal_y: 220.0,
    center_x: 319.5,
    center_y: 239.5,
  },
  mount: Mount { height: 0.45, pitch_degrees: 8.0 },
}

pub const usual = Encoding { standard: :bt601, range: :limited }

// No two of these pixels are alike, so one that's copied to the wrong place is noticed.
pub fn noise(count: Int) -> List<u32> { List.filled_by(count, at => u32(at) *% 0x9e37_79b1) }

// The same view with more pixels, so that a tile covers less ground.
pub fn enlarged(camera: Camera, times: Int) -> Camera {
  lens = Lens {
    ..camera.lens,
    focal_x: camera.lens.focal_x * F64(times),
    focal_y: camera.lens.focal_y * F64(times),
    center_x: camera.lens.center_x * F64(times),
    center_y: camera.lens.center_y * F64(times),
  }

  Camera { ..camera, width: camera.width * times, height: camera.height * times, lens }
}

// The ends of the range come up often.
pub fn between(low: F64, high: F64) -> F64 {
  share = (F64(Sim.below(1201) - 100) / 1000.0).clamp(0.0, 1.0)
  low * (1.0 - share) + high * share
}

// From a city car to a bus.
pub fn any_car() -> Car {
  Car {
    width: between(1.3, 2.6),
    wheelbase: between(1.8, 6.0),
    rear_overhang: between(0.3, 3.5),
    bumper_height: between(0.3, 0.9),
  }
}

// Above the bumper, or else flush with its face or behind it.
fn any_mount(car: Car) -> Mount {
  height = between(0.2, 3.5)
  Mount {
    height,
    behind: between(if height > car.bumper_height { -0.4 } else { 0.0 }, 0.1),
    right: between(-car.width / 2.0, car.width / 2.0),
    pitch_degrees: between(-10.0, 100.0),
    yaw_degrees: between(-30.0, 30.0),
    roll_degrees: between(-20.0, 20.0) + sim.one_of([0.0, 0.0, 90.0, 180.0]),
  }
}

pub fn any_camera(car: Car) -> Camera {
  width = 20 + Sim.below(60)
  height = 15 + Sim.below(40)
  focal = F64(width) * between(0.2, 0.7)
  lens = Lens {
    focal_x: focal,
    focal_y: focal * between(0.9, 1.1),
    center_x: F64(width) * between(0.4, 0.6),
    center_y: F64(height) * between(0.4, 0.6),
    curve: [between(-0.05, 0.3), between(-0.002, 0.1), between(0.0, 0.01), between(0.0, 0.001)],
    field_of_view_degrees: between(100.0, 210.0),
  }

  Camera { width, height, is_mirrored: Sim.below(2) == 0, lens, mount: any_mount(car) }
}

// A patch of a picture that may be far larger, around some point of a line.
pub fn any_close_up(car: Car, steering: F64, bands: [Band]) -> Camera {
  var camera = any_camera(car)
  times = sim.one_of([2.0, 5.0, 20.0, 100.0, 1500.0])
  camera.lens.focal_x *= times
  camera.lens.focal_y *= times * sim.one_of([1.0, 1.0, 1.0, 0.3, 3.0])

  (until, side) = (sim.one_of(bands).until, sim.one_of([-0.5, 0.5]))
  (across, travel) = sim.one_of([(between(-0.5, 0.5), until), (side, between(0.0, until))])
  spot = plain.spot_of(camera, plain.bumper_point(car, steering, across * car.width, travel))
  camera.lens.center_x += F64(camera.width) * between(0.3, 0.7) - spot.x
  camera.lens.center_y += F64(camera.height) * between(0.3, 0.7) - spot.y
  camera
}

// Nearly straight wheels are where a radius would be huge.
pub fn any_steering() -> F64 {
  between(-50.0, 50.0) * sim.one_of([1.0, 1.0, 1.0, 1.0, 1e-2, 1e-5, 1e-30, 0.0])
}

// In degrees. It's just short of the angle that's refused.
pub fn tightest_turn(car: Car) -> F64 {
  (2.0 * car.wheelbase / car.width).atan().to_degrees() - 0.01
}

const band_colors: [u32; 4] = [0xff_0000, 0xff_ff00, 0x00_ff00, 0x00_00ff]

// The long ones go around a tight turn more than once, and so overlap.
pub fn any_bands() -> List<Band> {
  var bands = List<Band>(), until = 0.0
  for i in 0..1 + Sim.below(4) {
    until += between(0.05, sim.one_of([1.0, 2.0, 24.0]))
    bands.push(Band { until, color: band_colors[i] })
  }

  bands
}

// The start and the length of some of a picture's rows or columns. Many are thin, or at an edge.
fn any_span(side: Int) -> (Int, Int) {
  length = 1 + Sim.below(sim.one_of([3, side / 4, side / 2, side]))
  room = side - length
  (sim.one_of([0, room, Sim.below(room + 1), Sim.below(room + 1)]), length)
}

pub fn any_panels(camera: Camera) -> List<Panel> {
  List.filled_by(1 + Sim.below(8), _ => {
    ((left, width), (top, height)) = (any_span(camera.width), any_span(camera.height))
    Panel { left, top, width, height }
  })
}
