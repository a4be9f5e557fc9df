// Divides a whole number of frames in proportion to some weights. What's lost by rounding one share
// down is carried to the next, so no frame goes missing.
pub fn share(frames: Size, weights: [Size]) -> List<Size> {
  require weights.sum() > 0
  claim result.size == weights.size and result.sum() == frames

  // Each share is within a frame of its exact fraction.
  claim every i in 0..weights.size {
    (result[i] * weights.sum() - frames * weights[i]).abs() < weights.sum()
  }

  claim every i in 0..weights.size {
    if weights[i] == 0 { result[i] == 0 }
  }

  whole = weights.sum()
  var shares = List<Size>(), carry = 0
  for at, weight in weights {
    invariant 0 <= carry < whole and shares.size == at
    invariant shares.sum() * whole + carry == frames * weights[..at].sum()
    invariant every i in 0..at { (shares[i] * whole - frames * weights[i]).abs() < whole }

    due = frames * weight + carry
    shares.push(due / whole)
    carry = due % whole
  }

  shares
}

expect share(10, [1, 1, 1]) == [3, 3, 4]
expect share(100, [3, 0, 1]) == [75, 0, 25]
expect share(0, [5, 5]) == [0, 0]
