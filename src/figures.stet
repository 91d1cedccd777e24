// Writes measurements to one decimal place. Rounding never flatters a design.
import ./geometry { Angle }
import ./job { Celsius }

pub fn tenths(count: Int) -> Text {
  sign = if count < 0 { "-" } else { "" }
  "{sign}{count.abs() / 10}.{count.abs() % 10}"
}

// Returns a force in tenths of a newton, rounded away from zero.
pub fn force_in_tenths(millinewtons: Int) -> Int {
  claim result.sign() == millinewtons.sign()
  claim millinewtons.abs() <= result.abs() * 100 < millinewtons.abs() + 100

  if millinewtons < 0 { millinewtons.floor_div(100) } else { millinewtons.ceil_div(100) }
}

pub fn hand_force(millinewtons: Int) -> Text { tenths(force_in_tenths(millinewtons)) }

// These are rounded down, since they're used for margins.
pub fn spare_force(millinewtons: Int) -> Text { tenths(millinewtons.floor_div(100)) }
pub fn length(micrometers: Int) -> Text { tenths(micrometers.floor_div(100)) }

pub fn degrees(angle: Angle) -> Text {
  if angle % 10 == 0 { "{angle / 10}°" } else { "{tenths(angle)}°" }
}

pub fn celsius(temperature: Celsius) -> Text { "{temperature} °C" }
