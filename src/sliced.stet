// Small numbers for many lanes at once. Each bit of a number is in a word of its own, where every
// lane has one bit, so a few logical operations do a sum for all of them.
import ./belt { Bits, no_bits, word_count }

// A number from 0 to 4 for each of 64 lanes.
pub data Small { one: u64, two: u64, four: u64 }

// A Small for each word of the belt's lanes.
pub data Smalls { one: Bits = no_bits, two: Bits = no_bits, four: Bits = no_bits }

pub inline fn Smalls.get(self, k: Int) -> Small {
  Small { one: @one[k], two: @two[k], four: @four[k] }
}

pub inline fn Smalls.set(edit self, k: Int, to: Small) {
  (@one[k], @two[k], @four[k]) = (to.one, to.two, to.four)
}

// A number of n bits for each of the belt's lanes, lowest bit first. It wraps around.
pub data Counter<n> { bits: [Bits; n] }

pub inline fn Counter.filled<n>(value: Int) -> Counter<n> {
  var bits = [no_bits; n]
  for b in 0..n { bits[b] = [u64.wrap(-((value >> b) & 1)); word_count] }
  Counter { bits }
}

// Returns these lanes' numbers, with `value` in the others.
pub inline fn Counter.only<n>(self, lanes: Bits, value: Int) -> Counter<n> {
  var kept = Counter<n>.filled(value)
  for b in 0..n {
    for k in 0..word_count {
      kept.bits[b][k] = (@bits[b][k] & lanes[k]) | (kept.bits[b][k] & ~lanes[k])
    }
  }

  kept
}

// Adds one less than `amount` to the lanes of word k.
pub inline fn Counter.add_less_one<n>(edit self, k: Int, amount: Small) {
  is_negative = ~(amount.one | amount.two | amount.four)
  var carry: u64 = 0
  for b in 0..n {
    added = if b == 0 {
      ~amount.one
    } else if b == 1 {
      ~(amount.one ^ amount.two)
    } else {
      is_negative
    }

    bit = @bits[b][k]
    @bits[b][k] = bit ^ added ^ carry
    carry = (bit & added) | (carry & (bit | added))
  }
}

// Returns the lanes of word k whose low m bits make at least `least`.
pub inline fn Counter.reaches<n, m>(self, k: Int, least: Counter<m>) -> u64 {
  var lanes = u64.max_value()
  for b in 0..m {
    lanes = (@bits[b][k] & lanes) | (~least.bits[b][k] & (@bits[b][k] | lanes))
  }

  lanes
}
