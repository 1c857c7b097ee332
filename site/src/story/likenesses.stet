// What each person looks like, at the counter and in the street.
import ./people { Person }

pub type Cut = bun | bob | curls | long | puffs | parted | cropped | mop | thinning
pub type Extra = glasses | moustache | pearls | tie | freckles | peaked_cap | flat_cap | brimmed_hat

pub data Likeness { skin: Literal, cut: Cut, hair: Literal, coat: Literal, extras: List<Extra> }

fn like(skin: Literal, cut: Cut, hair: Literal, coat: Literal, extras: List<Extra>) -> Likeness {
  Likeness { skin, cut, hair, coat, extras }
}

pub table likeness(person: Person) -> Likeness {
  :edith   => like("#f1cfb4", :bun, "#c9c5c2", "#7d5a86", [:glasses, :pearls])
  :walter  => like("#ecc0a2", :thinning, "#e6e2da", "#2f4468", [:tie, :moustache, :peaked_cap])
  :june    => like("#f1cfb4", :bob, "#6b4630", "#4f8f88", [:glasses])
  :dora    => like("#f3c6a8", :curls, "#a85c38", "#c9705f", [])
  :stanley => like("#e7b092", :parted, "#54504c", "#a98550", [:tie, :brimmed_hat])
  :colin   => like("#f3c6a8", :mop, "#b5602f", "#4a7099", [:freckles])
  :tomasz  => like("#e8c6a6", :parted, "#b4b0a6", "#66788a", [:tie, :moustache])
  :halina  => like("#f1cfb4", :long, "#d9a94e", "#3f8b64", [:freckles])
  :nora    => like("#e9bfa4", :bun, "#4a4140", "#8c3a3a", [])
  :peter   => like("#e6b694", :thinning, "#5b4030", "#e2d6b8", [])
  :robin   => like("#f3cdb0", :mop, "#6b4630", "#e0913a", [:freckles])
  :frank   => like("#e2b79c", :cropped, "#7b746c", "#767a58", [:flat_cap])
  :clement => like("#8f5c3d", :cropped, "#2e2826", "#7d8794", [:tie, :moustache, :glasses])
  :ruth    => like("#f1cbb0", :bob, "#352c2a", "#d0a23c", [:pearls])
  :josie   => like("#bb835a", :puffs, "#352c2a", "#cf4a3e", [])
  :agnes   => like("#f2d8c4", :curls, "#f4f1ea", "#5b4a7a", [:pearls, :brimmed_hat])
}
