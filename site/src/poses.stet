// The poses that dancers are generated from. Angles are in degrees, where 0 is right and 90 is up.

// The directions of a limb's three bones, from the shoulder or the hip outward.
pub type Limb = (F64, F64, F64)

// A skirt fans out from the waist, counterclockwise between two directions.
pub type Costume = tutu | skirt(from: F64, to: F64, length: F64) | suit
pub type Prop = nothing | fan | cane | parasol

// The left limbs are those on the poster's left, and a prop is held in the right hand.
pub data Pose {
  name: Text,
  // The directions of the lower back, the chest and the head.
  spine: Limb,
  left_arm: Limb,
  right_arm: Limb,
  left_leg: Limb,
  right_leg: Limb,
  costume: Costume,
  prop: Prop = :nothing,
}

pub const poses: List<Pose> = [
  Pose {
    name: "Arabesque",
    spine: (52.0, 76.0, 82.0),
    left_arm: (172.0, 165.0, 172.0),
    right_arm: (38.0, 46.0, 34.0),
    left_leg: (172.0, 170.0, 178.0),
    right_leg: (-90.0, -91.0, -84.0),
    costume: :tutu,
  },
  Pose {
    name: "Pirouette",
    spine: (90.0, 92.0, 96.0),
    left_arm: (128.0, 72.0, 35.0),
    right_arm: (52.0, 108.0, 145.0),
    left_leg: (-87.0, -89.0, -92.0),
    right_leg: (-26.0, -150.0, -125.0),
    costume: :tutu,
  },
  Pose {
    name: "Flamenco",
    spine: (84.0, 100.0, 108.0),
    left_arm: (-150.0, -50.0, -25.0),
    right_arm: (32.0, 84.0, 95.0),
    left_leg: (-97.0, -93.0, -140.0),
    right_leg: (-68.0, -88.0, -45.0),
    costume: :skirt(-108.0, -38.0, 39.0),
    prop: :fan,
  },
  Pose {
    name: "Soft Shoe",
    spine: (98.0, 100.0, 104.0),
    left_arm: (178.0, 92.0, 40.0),
    right_arm: (-35.0, 2.0, -10.0),
    left_leg: (-98.0, -88.0, -170.0),
    right_leg: (-35.0, -62.0, 5.0),
    costume: :suit,
    prop: :cane,
  },
  Pose {
    name: "Attitude",
    spine: (76.0, 94.0, 98.0),
    left_arm: (122.0, 78.0, 42.0),
    right_arm: (-8.0, 12.0, 0.0),
    left_leg: (-165.0, 138.0, 150.0),
    right_leg: (-91.0, -90.0, -85.0),
    costume: :tutu,
  },
  Pose {
    name: "Cancan",
    spine: (104.0, 108.0, 100.0),
    left_arm: (150.0, 112.0, 135.0),
    right_arm: (40.0, 75.0, 55.0),
    left_leg: (-88.0, -92.0, -55.0),
    right_leg: (22.0, 26.0, 22.0),
    costume: :skirt(-118.0, 0.0, 26.0),
  },
  Pose {
    name: "Charleston",
    spine: (78.0, 82.0, 95.0),
    left_arm: (-160.0, -140.0, -195.0),
    right_arm: (-12.0, 62.0, 12.0),
    left_leg: (-118.0, 172.0, -140.0),
    right_leg: (-72.0, -100.0, -30.0),
    costume: :skirt(-122.0, -68.0, 24.0),
  },
  Pose {
    name: "Rain Dance",
    spine: (94.0, 98.0, 104.0),
    left_arm: (-165.0, -178.0, 160.0),
    right_arm: (-25.0, 45.0, 75.0),
    left_leg: (-128.0, -165.0, -150.0),
    right_leg: (-86.0, -90.0, -65.0),
    costume: :skirt(-135.0, -52.0, 26.0),
    prop: :parasol,
  },
  Pose {
    name: "Night Fever",
    spine: (100.0, 82.0, 78.0),
    left_arm: (-142.0, -48.0, -30.0),
    right_arm: (50.0, 54.0, 56.0),
    left_leg: (-112.0, -108.0, -165.0),
    right_leg: (-52.0, -84.0, -25.0),
    costume: :suit,
  },
  Pose {
    name: "Waltz",
    spine: (92.0, 104.0, 116.0),
    left_arm: (-172.0, 160.0, 178.0),
    right_arm: (42.0, 82.0, 120.0),
    left_leg: (-92.0, -90.0, -70.0),
    right_leg: (-62.0, -50.0, -45.0),
    costume: :skirt(-140.0, -62.0, 35.0),
  },
]
