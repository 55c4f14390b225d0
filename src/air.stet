// Converts indicated airspeed to true airspeed, by the International Standard Atmosphere.

const zero_celsius_k = 273.15
const sea_level_k = 288.15
const lapse_k_per_m = 0.0065
const pressure_exponent = 5.25588

// The true airspeed for each unit that a pitot tube indicates. Thin air presses on it less.
pub fn true_per_indicated(altitude_m: F64, celsius: F64?) -> F64 {
  standard_k = sea_level_k - lapse_k_per_m * altitude_m
  actual_k = celsius.map(degrees => degrees + zero_celsius_k) else standard_k
  density = (standard_k / sea_level_k).pow(pressure_exponent) * sea_level_k / actual_k
  1.0 / density.sqrt()
}

// The standard's tables give 1.2250 kg/m³ at sea level, and 1.0065 kg/m³ and 79,495 Pa at 2,000 m.
// At that pressure and 20 °C, the density is 0.9447.
expect true_per_indicated(0.0, none) == 1.0
expect true_per_indicated(2000.0, none).is_near((1.2250 / 1.0065).sqrt(), 1e-4)
expect true_per_indicated(2000.0, 20.0).is_near((1.2250 / 0.9447).sqrt(), 1e-4)
