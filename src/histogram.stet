// Counts of response times. Unlike percentiles, counts can be added together, so generators'
// results are combined in this form and percentiles are only read off at the end.

pub type Milliseconds = Int where 0 <= it <= 3_600_000

// A bucket holds the times that round up to the same two significant digits: each of 0 to 100 ms,
// then 110, 120, … 1,000, then 1,100 and so on. That bounds a histogram at 487 counts.
type Bucket = Int where 0 <= it <= 486

fn bucket_of(ms: Milliseconds) -> Bucket {
  // A response is never shown as faster than it was, nor as over a tenth slower.
  claim ms <= longest_in(result) and longest_in(result) * 10 <= ms * 11

  match ms {
    0..=100 => ms
    101..=1_000 => 90 + ms.ceil_div(10)
    1_001..=10_000 => 180 + ms.ceil_div(100)
    10_001..=100_000 => 270 + ms.ceil_div(1_000)
    100_001..=1_000_000 => 360 + ms.ceil_div(10_000)
    else => 450 + ms.ceil_div(100_000)
  }
}

fn longest_in(bucket: Int) -> Int {
  match bucket {
    0..=100 => bucket
    101..=190 => (bucket - 90) * 10
    191..=280 => (bucket - 180) * 100
    281..=370 => (bucket - 270) * 1_000
    371..=460 => (bucket - 360) * 10_000
    else => (bucket - 450) * 100_000
  }
}

// Whether the time has at most two significant digits.
pub fn is_round(ms: Milliseconds) -> Bool {
  // Rounding a response's time never takes it from one side of a round time to the other.
  claim if result {
    every time: Milliseconds { (time <= ms) == (longest_in(bucket_of(time)) <= ms) }
  }

  longest_in(bucket_of(ms)) == ms
}

// `counts` is indexed by bucket, and stops at the last one that's used.
pub data Histogram { counts: List<Size> = [] }

pub fn Histogram.total(self) -> Int { @counts.sum() }

pub spec fn Histogram.count_in(self, bucket: Int) -> Int { @counts.get(bucket) else 0 }

pub fn Histogram.add(edit self, ms: Milliseconds, count: Size) {
  claim every at: Int {
    @count_in(at) == (old self).count_in(at) + if at == bucket_of(ms) { count } else { 0 }
  }

  claim @counts.sum() == (old @counts).sum() + count

  bucket = bucket_of(ms)
  @counts.grow_to(bucket + 1, 0)
  @counts[bucket] += count
}

pub fn Histogram.merge(edit self, other: Histogram) {
  claim every bucket: Int {
    @count_in(bucket) == (old self).count_in(bucket) + other.count_in(bucket)
  }

  claim @counts.sum() == (old @counts).sum() + other.counts.sum()

  @counts.grow_to(other.counts.size, 0)
  for bucket, count in other.counts { @counts[bucket] += count }
}

pub type PerMille = Int where 1 <= it <= 1_000

// The shortest time, in milliseconds, within which that many thousandths of the responses came.
pub fn Histogram.percentile(self, per_mille: PerMille) -> Int? {
  longest_in(try @percentile_bucket(per_mille))
}

fn Histogram.percentile_bucket(self, per_mille: PerMille) -> Int? {
  claim (result is none) == (@counts.sum() == 0)
  claim if result is some(bucket) {
    0 <= bucket < @counts.size
      and @counts[..bucket].sum() * 1_000
        < @counts.sum() * per_mille
        <= @counts[..bucket + 1].sum() * 1_000
  }

  wanted = i128(@total()) * per_mille
  if wanted == 0 { return none }
  var seen = 0
  for bucket, count in @counts {
    invariant seen == @counts[..bucket].sum() and seen * 1_000 < wanted

    seen += count
    if i128(seen) * 1_000 >= wanted { return bucket }
  }

  panic("all of the counts together reach any percentile")
}
