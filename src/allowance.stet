// How much guest mail one owner's houses may send in a UTC day, since anyone can become a host.
import time

pub const daily_limit = 100

// A mail counts from just before the relay can take it, so that one that's interrupted still does.
pub data Allowance { day: time.Date, used: Int } where 0 <= used <= daily_limit

pub fn used_on(allowance: Allowance?, day: time.Date) -> Int {
  if allowance is some(saved) and saved.day == day { saved.used } else { 0 }
}
