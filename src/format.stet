// What a caller chooses about how a vector is stored.
import ./packed { Bits }

pub type BlockSize = Int where it >= 1

pub data Format {
  bits: Bits,

  // How many entries share a scale and a zero point. The last block may have fewer.
  block_size: BlockSize,
}
