// A made-up solid electrolyte, which says how likely each hop is.
//
// Its sites come in cages of 2 by 2 by 2. The barriers inside a cage are low and those between
// cages are high, so a cool ion rattles for a long time before it escapes.
import random
import ./lattice { Direction, Site, site_count }

pub const hop_angstroms = 3
pub const hop_nanometers = F64(hop_angstroms) / 10.0
const boltzmann_ev_per_kelvin = 8.617333262e-5
const attempts_per_second = 1e13

// A hop is chosen by a draw of 32 random bits, so chances are counted out of this many.
pub const certain = 1 << 32

pub type Kelvin = Int where it >= 1

// What a run may ask for. Any colder, and too many of a cage's escapes are lost when their chances
// are rounded. Tests go colder, to try the methods of walking at their extremes.
pub type WarmKelvin = Int where it >= 230

table Bond      | lowest_ev: F64 | spread_ev: F64 {
  in_cage       | 0.10           | 0.06
  between_cages | 0.45           | 0.15
}

// `barriers` has, for each site, the energy in eV of the bond that leads forward along each axis.
pub type Material { barriers: List<[F64; 3]> } where barriers.size == site_count

pub fn Material.new(seed: Int) -> Material {
  var rng = random.new(seed), barriers = List.filled(site_count, [0.0; 3])
  for site in 0..site_count {
    for axis, coordinate in lattice.coordinates(site) {
      bond: Bond = if coordinate % 2 == 0 { :in_cage } else { :between_cages }
      barriers[site][axis] = bond.lowest_ev + bond.spread_ev * rng.float()
    }
  }

  Material { barriers }
}

// A bond has the same barrier from both of its ends.
pub fn Material.barrier(self, site: Site, direction: Direction) -> F64 {
  owner = if direction.step > 0 { site } else { lattice.neighbor(site, direction) }
  @barriers[owner][direction.axis]
}

// Returns the chance that the next hop from `site` goes in each direction, by Arrhenius's law. They
// add up to `certain`.
pub fn Material.chances(self, site: Site, temperature: Kelvin) -> List<Int> {
  barriers = Direction.all.map(direction => @barrier(site, direction))
  easiest = barriers.find_min_by(barrier => barrier) else panic("a site has six bonds")

  // The rates are relative to the fastest, so that they can't all underflow in the cold.
  thermal_ev = boltzmann_ev_per_kelvin * F64(temperature)
  rates = barriers.map(barrier => ((barriers[easiest] - barrier) / thermal_ev).exp())
  total = rates.sum()
  var shares = rates.map(rate => {
    (rate / total * F64(certain)).round().to_int(0, certain) else panic("a share is at most 1")
  })

  shares[easiest] += certain - shares.sum()
  shares
}

// How long the ion stays at the site on average, which is 1 over the sum of its rates.
pub fn Material.stay_seconds(self, site: Site, temperature: WarmKelvin) -> F64 {
  thermal_ev = boltzmann_ev_per_kelvin * F64(temperature)
  successes = Direction.all.sum(direction => (-@barrier(site, direction) / thermal_ev).exp())
  1.0 / (attempts_per_second * successes)
}
