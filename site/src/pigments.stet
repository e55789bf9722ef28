// The painter's colors. They're kept as sRGB values and not as amounts of light, since thin paint
// looks right when it's blended that way. The last pass converts them.
import shading { Rgb, rgb }

fn pigment(hex: Int) -> Rgb {
  rgb(F32(hex >> 16), F32((hex >> 8) & 255), F32(hex & 255)) / 255
}

pub const paper = pigment(0xf3ead3)
pub const sumi = pigment(0x211d1c)
pub const iron = pigment(0x47464c)
pub const slate = pigment(0x5f7183)
pub const stone = pigment(0xa5a397)
pub const shell = pigment(0xfffbef)
pub const cream = pigment(0xf2deb0)
pub const skin = pigment(0xf5d5b2)
pub const straw = pigment(0xd9bb72)
pub const gold = pigment(0xecb432)
pub const persimmon = pigment(0xe57f32)
pub const vermilion = pigment(0xcf3f2a)
pub const blossom = pigment(0xeea0ac)
pub const wisteria = pigment(0x84639b)
pub const indigo = pigment(0x2f4d7c)
pub const water = pigment(0x74a9bb)
pub const celadon = pigment(0x9ac0a6)
pub const leaf = pigment(0x8ba54c)
pub const pine = pigment(0x38634b)
pub const cedar = pigment(0xb07c4a)
pub const umber = pigment(0x5d3f2b)
pub const fur = pigment(0xa06f3c)
