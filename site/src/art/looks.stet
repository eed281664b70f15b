// What everyone wears.
import ../rules/cast { Bystander, Family, Member }

// Each of these is a class in inks.css.
pub type Ink =
  | black
  | indigo
  | blue
  | sky
  | green
  | lime
  | yellow
  | straw
  | ochre
  | orange
  | scarlet
  | pink
  | tan
  | brown
  | gray

pub type Hair = cropped | moustached | bun | gray_bun | bearded | plaits | turban | cap
pub type Clothes = sarong | sari | frock | shorts

pub data Look { hair: Hair, clothes: Clothes, top: Ink, bottom: Ink, is_child: Bool = false }

// These all stand out from both the red earth and the milk.
const dark_cloth: List<Ink> = [:blue, :green, :indigo]
const bright_cloth: List<Ink> = [:yellow, :sky, :lime, :pink, :straw]

pub fn of_member(family: Family, member: Member) -> Look {
  n = Int(family) + (if member is :relative(relative) { 1 + Int(relative) } else { 0 })
  (top, bottom) = (bright_cloth[n % 5], dark_cloth[n % 3])
  match member {
    :girl => Look { hair: :plaits, clothes: :frock, top, bottom: top, is_child: true }
    :relative(:brother) => Look { hair: :cropped, clothes: :shorts, top, bottom, is_child: true }
    :relative(:mother) => Look { hair: :bun, clothes: :sari, top: bottom, bottom: top }
    :relative(:father) => Look { hair: :moustached, clothes: :sarong, top, bottom }
    :relative(:grandmother) => Look { hair: :gray_bun, clothes: :sari, top, bottom }
    :relative(:grandfather) => Look { hair: :bearded, clothes: :sarong, top: :tan, bottom }
  }
}

pub const astrologer = Look { hair: :bearded, clothes: :sarong, top: :straw, bottom: :straw }

pub table of_bystander(bystander: Bystander) -> Look {
  :drummer        => Look { hair: :turban, clothes: :sarong, top: :tan, bottom: :straw }
  :coconut_seller => Look { hair: :moustached, clothes: :sarong, top: :tan, bottom: :green }
  :aunt           => Look { hair: :bun, clothes: :sari, top: :lime, bottom: :pink }
  :postman        => Look { hair: :cap, clothes: :shorts, top: :ochre, bottom: :ochre }
  :headman        => Look { hair: :bearded, clothes: :sarong, top: :blue, bottom: :straw }
  :schoolboy      => Look { hair: :cropped, clothes: :shorts, top: :straw, bottom: :blue, is_child: true }
  :balloon_seller => Look { hair: :cropped, clothes: :sarong, top: :lime, bottom: :orange }
  :egg_lady       => Look { hair: :gray_bun, clothes: :sari, top: :yellow, bottom: :sky }
  :uncle          => Look { hair: :moustached, clothes: :sarong, top: :sky, bottom: :blue }
  :dancer         => Look { hair: :turban, clothes: :frock, top: :green, bottom: :yellow }
  :carter         => Look { hair: :turban, clothes: :shorts, top: :tan, bottom: :blue }
}
