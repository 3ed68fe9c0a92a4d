// Small numbers for many lanes at once. Each bit of a number is in a word of its own, where every
// lane has one bit, so a few logical operations do a sum for all of them.
import ./belt { Bits, is_set, lane_count, no_bits, word_count }

// A number from 0 to 4 for each of 64 lanes.
pub data Small { one: u64, two: u64, four: u64 }

pub spec fn Small.value(self, bit: Int) -> Int {
  Int(has_bit(@one, bit)) + 2 * Int(has_bit(@two, bit)) + 4 * Int(has_bit(@four, bit))
}

// A Small for each word of the belt's lanes.
pub data Smalls { one: Bits = no_bits, two: Bits = no_bits, four: Bits = no_bits }

pub spec fn Smalls.value(self, lane: Int) -> Int {
  Int(is_set(@one, lane)) + 2 * Int(is_set(@two, lane)) + 4 * Int(is_set(@four, lane))
}

pub inline fn Smalls.get(self, k: Int) -> Small {
  Small { one: @one[k], two: @two[k], four: @four[k] }
}

pub inline fn Smalls.set(edit self, k: Int, to: Small) {
  (@one[k], @two[k], @four[k]) = (to.one, to.two, to.four)
}

// A number of n bits for each of the belt's lanes, lowest bit first. It wraps around.
pub data Counter<n> { bits: [Bits; n] }

spec fn Counter.digit<n>(self, b: Int, k: Int, bit: Int) -> Int {
  Int(0 <= b < n and 0 <= k < word_count and has_bit(@bits[b][k], bit))
}

// The number in one bit of word k. No counter has more than eight bits.
pub spec fn Counter.in_word<n>(self, k: Int, bit: Int) -> Int {
  claim 0 <= result < 256

  @digit(0, k, bit)
    + 2 * @digit(1, k, bit)
    + 4 * @digit(2, k, bit)
    + 8 * @digit(3, k, bit)
    + 16 * @digit(4, k, bit)
    + 32 * @digit(5, k, bit)
    + 64 * @digit(6, k, bit)
    + 128 * @digit(7, k, bit)
}

pub spec fn Counter.value<n>(self, lane: Int) -> Int { @in_word(lane / 64, lane % 64) }

pub inline fn Counter.filled<n>(value: Int) -> Counter<n> {
  claim every lane in 0..lane_count { result.value(lane) == value.floor_mod(1 << n) }

  var bits = [no_bits; n]
  for b in 0..n { bits[b] = [u64.wrap(-((value >> b) & 1)); word_count] }
  Counter { bits }
}

// Returns these lanes' numbers, with `value` in the others.
pub inline fn Counter.only<n>(self, lanes: Bits, value: Int) -> Counter<n> {
  claim every lane in 0..lane_count {
    result.value(lane) == if is_set(lanes, lane) { @value(lane) } else { value.floor_mod(1 << n) }
  }

  var kept = Counter<n>.filled(value)
  for b in 0..n {
    for k in 0..word_count {
      kept.bits[b][k] = (@bits[b][k] & lanes[k]) | (kept.bits[b][k] & ~lanes[k])
    }
  }

  kept
}

// Adds one less than `amount` to the lanes of word k.
pub inline fn Counter.add_less_one<n>(edit self, k: Int, amount: Small) {
  require 0 <= k < word_count
  claim every b in 0..n {
    every other in 0..word_count { other == k or @bits[b][other] == (old @bits)[b][other] }
  }

  claim every bit in 0..64 {
    if amount.value(bit) <= 4 {
      @in_word(k, bit) == ((old self).in_word(k, bit) + amount.value(bit) - 1).floor_mod(1 << n)
    }
  }

  is_negative = ~(amount.one | amount.two | amount.four)
  var carry: u64 = 0
  for b in 0..n {
    added = if b == 0 {
      ~amount.one
    } else if b == 1 {
      ~(amount.one ^ amount.two)
    } else {
      is_negative
    }

    had = @bits[b][k]
    @bits[b][k] = had ^ added ^ carry
    carry = (had & added) | (carry & (had | added))
  }
}

// Returns the lanes of word k whose low m bits make at least `least`.
pub inline fn Counter.reaches<n, m>(self, k: Int, least: Counter<m>) -> u64 {
  require 0 <= k < word_count
  claim every bit in 0..64 {
    has_bit(result, bit) == (@in_word(k, bit) % (1 << m) >= least.in_word(k, bit))
  }

  var lanes = u64.max_value()
  for b in 0..m {
    lanes = (@bits[b][k] & lanes) | (~least.bits[b][k] & (@bits[b][k] | lanes))
  }

  lanes
}
