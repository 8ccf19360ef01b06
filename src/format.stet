// What a caller chooses about how a vector is stored.
import ./packed { Bits }

pub type BlockSize = Int where it >= 1

pub data Range { low: F64, high: F64 } where low.is_finite() and high.is_finite() and low < high

// How each block's scale and zero point are chosen.
pub type Scaling = fit | clip_outliers | fixed(Range)

pub data Format {
  bits: Bits,

  // How many entries share a scale and a zero point. The last block may have fewer.
  block_size: BlockSize,
  scaling: Scaling = :fit,
}
