// Estimates how much of the memory in use is holes that erased records have left. The runtime can't
// say, so this takes what's in use to be the database's footprint, the holes, and some slack.
import ./memory { noise }

pub type Holes {
  pub readonly size: Int = 0,
  // A footprint is only a rough count. This is how much more the database takes without any holes,
  // and may be negative.
  slack: Int = 0,
}

pub fn Holes.new() -> Holes { Holes {} }

// `freed` is the footprint of what has been erased, and `left` is that of the rest. All that was
// freed counts as holes, until `measure` shows otherwise.
pub fn Holes.add(edit self, freed: Int, left: Int) {
  @size += freed

  // The erased records take their share of the slack with them, or it would hide some of the holes.
  @slack = Int(i128(@slack) * i128(left) / i128(left + freed))
}

// Holes go when their whole page is free, or when new records fill them. `excess` is how much more
// memory is in use than the footprint.
pub fn Holes.measure(edit self, excess: Int) {
  @size = min(@size, max(0, excess - @slack + noise))

  // With hardly any holes, the rest of the excess shows the slack. That's only brought to within
  // the noise of it. If it followed every small fall, the last holes would never be seen to fill.
  if @size <= 2 * noise {
    seen = excess - @size
    @slack = @slack.clamp(seen - noise, seen + noise)
  }
}

// Any that are really left will count as slack from now on.
pub fn Holes.write_off(edit self) { @size = 0 }
