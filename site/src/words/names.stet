// What each choice is called. The Turkish uses a barber's own words.
import time { Date }
import ../head/appearance { HairColor, SkinTone, Texture }
import ../rules/cut { BeardShape, Fade, Neckline, Service, Styling }
import ../rules/kit { Blade }
import ../rules/length { Area, Length }
import ../rules/plan { Tool }
import ../rules/styles { Haircut }
import ./phrase { Phrase, phrase }

pub fn millimetres(length: Length) -> Phrase {
  (whole, tenths) = (length / 10, length % 10)
  if tenths == 0 { return phrase("{whole} mm", "{whole} mm") }
  phrase("{whole}.{tenths} mm", "{whole},{tenths} mm")
}

const turkish_months: [Str; 12] = [
  "Ocak", "Şubat", "Mart", "Nisan", "Mayıs", "Haziran", "Temmuz", "Ağustos", "Eylül", "Ekim",
  "Kasım", "Aralık",
]

pub fn date_name(date: Date) -> Phrase {
  phrase(
    "{date.day} {time.month_names[date.month - 1]} {date.year}",
    "{date.day} {turkish_months[date.month - 1]} {date.year}",
  )
}

// Few people know their hair in millimetres, but everyone has fingers to measure it with.
pub table rule_of_thumb(length: Length) -> Phrase {
  0          => phrase("Bare skin", "Sinekkaydı")
  1..=15     => phrase("Only a shadow", "Sadece gölge")
  16..=45    => phrase("Stubble, with skin showing", "Çok kısa, deri görünür")
  46..=60    => phrase("Too short to pinch", "Parmakla tutulmaz")
  61..=130   => phrase("Just enough to pinch", "Parmakla ancak tutulur")
  131..=250  => phrase("About one finger wide", "Yaklaşık bir parmak")
  251..=450  => phrase("About two fingers wide", "Yaklaşık iki parmak")
  451..=650  => phrase("About three fingers wide", "Yaklaşık üç parmak")
  651..=900  => phrase("About four fingers wide", "Yaklaşık dört parmak")
  901..=1200 => phrase("About six fingers wide", "Yaklaşık altı parmak")
  else       => phrase("About as long as a phone", "Yaklaşık bir telefon boyu")
}

pub const leave_as_it_is = phrase("Leave as it is", "Olduğu gibi kalacak")

pub fn tool_name(tool: Tool) -> Phrase {
  match tool {
    :blade(:razor) => phrase("Razor", "Ustura")
    :blade(blade) => phrase("#{blade.number}", "{blade.number} no")
    :scissors => phrase("Scissors", "Makas")
    :untouched => phrase("As it is", "Kendi boyu")
  }
}

// Makers number their guards differently, so a number always comes with its length.
pub fn blade_with_length(blade: Blade) -> Phrase {
  (name, length) = (tool_name(:blade(blade)), millimetres(blade.length))
  phrase("{name.en} ({length.en})", "{name.tr} ({length.tr})")
}

pub table area_name(area: Area) -> Phrase {
  :top   => phrase("Top", "Üst")
  :sides => phrase("Sides and back", "Yanlar ve arka")
  :beard => phrase("Beard", "Sakal")
}

pub fn short_area_name(area: Area) -> Phrase {
  if area == :sides { phrase("Sides", "Yanlar") } else { area_name(area) }
}

pub table haircut_name(haircut: Haircut) -> Phrase {
  :buzz           => phrase("Buzz cut", "Asker tıraşı")
  :high_and_tight => phrase("High and tight", "Subay tıraşı")
  :crew           => phrase("Crew cut", "Kısa spor")
  :crop           => phrase("French crop", "Kısa kâküllü")
  :side_part      => phrase("Side part", "Yandan ayrık")
  :scissor_cut    => phrase("Scissor cut", "Klasik makas")
  :quiff          => phrase("Quiff", "Önü kalkık")
  :undercut       => phrase("Undercut", "Amerikan")
  :slick_back     => phrase("Slick back", "Geriye taralı")
}

pub table styling_name(styling: Styling) -> Phrase {
  :forward    => phrase("Forward", "Öne")
  :parted     => phrase("To the side", "Yana")
  :lifted     => phrase("Up", "Yukarı")
  :swept_back => phrase("Backward", "Geriye")
}

pub table fade_name(fade: Fade) -> Phrase {
  :off   => phrase("None", "Yok")
  :taper => phrase("Taper", "Ense-favori")
  :low   => phrase("Low", "Alçak")
  :mid   => phrase("Mid", "Orta")
  :high  => phrase("High", "Yüksek")
}

pub table neckline_name(neckline: Neckline) -> Phrase {
  :natural => phrase("Natural", "Doğal")
  :square  => phrase("Square", "Düz")
  :round   => phrase("Round", "Yuvarlak")
}

pub table beard_shape_name(shape: BeardShape) -> Phrase {
  :full      => phrase("Full", "Tam sakal")
  :lined     => phrase("Lined up", "Hatlı")
  :goatee    => phrase("Goatee", "Top sakal")
  :moustache => phrase("Moustache", "Bıyık")
}

pub table service_name(service: Service) -> Phrase {
  :wash      => phrase("Hair wash", "Saç yıkama")
  :hot_towel => phrase("Hot towel", "Sıcak havlu")
  :ear_flame => phrase("Ear flame", "Kulak tüyü yakma")
  :eyebrows  => phrase("Eyebrow tidy", "Kaş düzeltme")
  :nose_wax  => phrase("Nose wax", "Burun ağdası")
  :mask      => phrase("Face mask", "Yüz maskesi")
  :massage   => phrase("Massage", "Masaj")
  :cologne   => phrase("Lemon cologne", "Limon kolonyası")
}

pub table about_service(service: Service) -> Phrase {
  :wash      => phrase("You lean forward over the basin", "Lavaboda şampuanla yıkanır")
  :hot_towel => phrase("A steaming towel, wrapped round your face", "Yüze buharlı havlu sarılır")
  :ear_flame => phrase("A real flame, flicked at the fine hairs", "İnce tüyler alevle alınır")
  :eyebrows  => phrase("Stray hairs, taken off with a thread", "Fazlalıklar iple alınır")
  :nose_wax  => phrase("It's quick, and it does sting", "Kısa sürer, biraz acıtır")
  :mask      => phrase("Clay, left on for ten minutes", "Kil maskesi on dakika bekletilir")
  :massage   => phrase("Head, neck and shoulders", "Baş, boyun ve omuzlar")
  :cologne   => phrase("The traditional last splash", "Geleneksel son dokunuş")
}

pub table texture_name(texture: Texture) -> Phrase {
  :straight => phrase("Straight", "Düz")
  :wavy     => phrase("Wavy", "Dalgalı")
  :curly    => phrase("Curly", "Kıvırcık")
}

pub table hair_color_name(hair: HairColor) -> Phrase {
  :black      => phrase("Black", "Siyah")
  :dark_brown => phrase("Dark brown", "Koyu kahve")
  :chestnut   => phrase("Chestnut", "Kestane")
  :ginger     => phrase("Ginger", "Kızıl")
  :blond      => phrase("Blond", "Sarı")
  :grey       => phrase("Grey", "Kır")
}

pub table skin_tone_name(skin: SkinTone) -> Phrase {
  :fair  => phrase("Fair", "Açık")
  :olive => phrase("Olive", "Buğday")
  :tan   => phrase("Tan", "Bronz")
  :brown => phrase("Brown", "Esmer")
  :deep  => phrase("Deep", "Koyu")
}
