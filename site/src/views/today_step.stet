// The first step, where the customer describes the hair that he has walked in with.
import ../head/appearance { Appearance, HairColor, SkinTone, Texture }
import ../rules/length { Area }
import ../state/language { either, spoken }
import ../state/visit
import ../words/names
import ./controls { Choices, LengthSlider, Swatch }

pub view TodayStep() {
  <hgroup>
    <h2>{either("How long is your hair today?", "Saçınız bugün ne kadar uzun?")}</h2>
    <p>
      {either(
        "Pull it straight and measure with your fingers. If an area is uneven, give its shortest part.",
        "Saçı düz çekip parmaklarınızla ölçün. Uzunluk eşit değilse en kısa yeri esas alın.",
      )}
    </p>
  </hgroup>
  for area in Area.all {
    <LengthSlider
      label={spoken(names.area_name(area))}
      notch={visit.today.notch(area)}
      on.slide={visit.set_today(area, value)}
    >
      {spoken(names.rule_of_thumb(visit.today.at(area)))}
    </LengthSlider>
  }
  <Likeness looks={visit.looks}/>
}

view Likeness(looks: Appearance) {
  <Choices
    name="texture"
    legend={either("Hair type", "Saç tipi")}
    items={Texture.all}
    chosen={looks.texture}
    on.choose={visit.set_looks(Appearance { ..visit.looks, texture: value })}
  >
    view face(texture) { {spoken(names.texture_name(texture))} }
  </Choices>
  <Choices
    name="hair-color"
    legend={either("Hair colour", "Saç rengi")}
    items={HairColor.all}
    chosen={looks.hair}
    on.choose={visit.set_looks(Appearance { ..visit.looks, hair: value })}
  >
    view face(hair) {
      <Swatch hex={hair.hex} name={spoken(names.hair_color_name(hair))}/>
    }
  </Choices>
  <Choices
    name="skin-tone"
    legend={either("Skin tone", "Ten rengi")}
    items={SkinTone.all}
    chosen={looks.skin}
    on.choose={visit.set_looks(Appearance { ..visit.looks, skin: value })}
  >
    view face(skin) {
      <Swatch hex={skin.hex} name={spoken(names.skin_tone_name(skin))}/>
    }
  </Choices>
}
