// What a host has left of one resource, hour by hour.

pub type Room {
  // Negative in an overloaded hour.
  pub readonly by_hour: List<Int>,
  // The host's peak, which is kept because it alone rules out most hosts for most machines.
  pub readonly tightest_hour: Size,
  pub readonly least: Int,
}
  claim @by_hour.get(@tightest_hour) == some(@least)
  claim every left in @by_hour { @least <= left }

pub fn Room.new(capacity: Int, load: [Int]) -> Room {
  claim result.by_hour.size == load.size
  claim every hour, left in result.by_hour { left == capacity - load[hour] }

  by_hour = load.map(amount => capacity - amount)
  (tightest_hour, least) = find_peak(by_hour)
  Room { by_hour, tightest_hour, least }
}

pub fn Room.admit(edit self, profile: [u32]) {
  proved require profile.size == @by_hour.size
  claim @by_hour.size == profile.size
  claim every hour, left in @by_hour { left == (old @by_hour)[hour] - profile[hour] }

  for hour, amount in profile { @by_hour[hour] -= amount }
  (@tightest_hour, @least) = find_peak(@by_hour)
}

pub fn Room.release(edit self, profile: [u32]) {
  proved require profile.size == @by_hour.size
  claim @by_hour.size == profile.size
  claim every hour, left in @by_hour { left == (old @by_hour)[hour] + profile[hour] }

  for hour, amount in profile { @by_hour[hour] += amount }
  (@tightest_hour, @least) = find_peak(@by_hour)
}

// The hour with the least room, and how much that is.
fn find_peak(by_hour: [Int]) -> (Size, Int) {
  hour = by_hour.find_min_by(left => left) else panic("a profile has at least one hour")
  (hour, by_hour[hour])
}

// The overload, summed over all hours.
pub fn Room.excess(self) -> Int { @by_hour.sum(left => max(-left, 0)) }

// How much the host's peak would rise with this machine on it. That's 0 for a machine that lies
// wholly in the host's valleys, and more than `least` for one that doesn't fit.
pub simd fn Room.rise(self, profile: [u32]) -> Int {
  require profile.size == @by_hour.size
  claim (result <= @least) == every hour, amount in profile { amount <= @by_hour[hour] }

  var least_after = @least
  for hour, amount in profile { least_after = min(least_after, @by_hour[hour] - amount) }
  @least - least_after
}

// A lower bound on `rise`, from the hour of the host's peak.
pub fn Room.rise_at_own_peak(self, profile: [u32]) -> Int { profile[@tightest_hour] }

// A lower bound on `rise`, from any one hour.
pub fn Room.rise_at(self, profile: [u32], hour: Size) -> Int {
  @least - @by_hour[hour] + profile[hour]
}

// How much room a machine lacks, going only by the host's peak hour and its own.
pub fn Room.lack(self, profile: [u32], peak_hour: Size) -> Int {
  max(max(@rise_at_own_peak(profile), @rise_at(profile, peak_hour)) - @least, 0)
}
