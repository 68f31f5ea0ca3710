// Works out the color that a segment shows. Each pigment and dye is a filter that absorbs a share
// of the light, so their optical densities add up.

must only panic explicitly

import ./product { Color }
import ./segment { Load, Segment, full_load }

// Some light reflects off the surface, and never meets a pigment. So once hair is dark, more dye
// hardly shows, which is how a band can hide.
const sheen = 16

pub fn color_of(hair: Segment) -> Color {
  Color {
    red: channel(hair, eumelanin: 2.6, pheomelanin: 0.2, of_dye: color => color.red),
    green: channel(hair, eumelanin: 3.2, pheomelanin: 1.1, of_dye: color => color.green),
    blue: channel(hair, eumelanin: 3.7, pheomelanin: 2.8, of_dye: color => color.blue),
  }
}

// Returns the brightness of one primary, given each pigment's density in it at full load.
fn channel(hair: Segment, eumelanin: F64, pheomelanin: F64, of_dye: fn(Color) -> u8) -> u8 {
  var density = eumelanin * share(hair.eumelanin) + pheomelanin * share(hair.pheomelanin)
  for deposit in hair.deposits {
    density += density_for(of_dye(deposit.dye.color)) * share(deposit.load)
  }

  brightness = F64(sheen) + F64(255 - sheen) * (-density).exp()
  u8(brightness.round().to_int(0, 255) else panic("a density is never negative"))
}

// Returns the density that gives white hair this brightness. No dye is darker than the sheen, and
// one that absorbed all light could never be seen to fade.
fn density_for(brightness: u8) -> F64 {
  (F64(255 - sheen) / F64(max(Int(brightness) - sheen, 1))).ln()
}

fn share(load: Load) -> F64 { F64(load) / F64(full_load) }
