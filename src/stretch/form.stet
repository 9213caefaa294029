// Says which way a stretch is stored: plain, listed, or packed into planes and numbers.

part of stretch

// How a stretch is stored, in five bits that are kept in its sample. The top one is set if it's
// flipped. The other four are its number of listed blocks, or 8 plus its number of planes, or 15 if
// it's plain.
pub type Form { pub bits: FormBits }
pub type FormBits = Int where 0 <= it < 32

const max_planes = 5
const max_listed = 4

type Planes = Int where 0 <= it <= max_planes
type Listed = Int where 0 <= it <= max_listed

// Item p is the largest count that p planes can hold, and so masks their bits.
const low_bits: [u8; 8] = [0, 1, 3, 7, 15, 31, 63, 127]

const plain_form = Form { bits: 15 }

fn Form.listed(is_flipped: Bool, listed: Listed) -> Form {
  claim result.is_coded() and result.is_listed()
  claim result.is_flipped() == is_flipped and result.parts() == listed

  Form { bits: 16 * Int(is_flipped) + listed }
}

fn Form.with_planes(is_flipped: Bool, planes: Planes) -> Form {
  claim result.is_coded() and not result.is_listed()
  claim result.is_flipped() == is_flipped and result.parts() == planes

  Form { bits: 16 * Int(is_flipped) + 8 + planes }
}

pub fn Form.is_coded(self) -> Bool { @bits != plain_form.bits }
fn Form.is_listed(self) -> Bool { @bits & 8 == 0 }
fn Form.is_flipped(self) -> Bool { @bits >= 16 }

// A coded stretch's number of listed blocks, or of planes.
fn Form.parts(self) -> Int { @bits % 8 }

// The bytes that a coded stretch spends on its counts. That's one of each listed block's two.
pub fn Form.count_bytes(self) -> Size {
  if @is_listed() { @parts() } else { @parts() * plane_bytes }
}

// The same coding, of the other bit.
fn Form.flipped(self) -> Form { Form { bits: (@bits + 16) % 32 } }
