// The first step, where the customer describes the hair that he has walked in with.
import ../head/appearance { Appearance, HairColor, SkinTone, Texture }
import ../rules/cut { BeardShape, Fade }
import ../rules/length { Area, length_of }
import ../state/language { either, spoken }
import ../state/visit
import ../words/names
import ./controls { Choices, LengthSlider, Swatch }
import ./sketches { BeardSketch, FadeSketch }

pub view TodayStep() {
  <hgroup>
    <h2>{either("How long is your hair today?", "Saçınız bugün ne kadar uzun?")}</h2>
    <p>
      {either(
        "Pull it straight and measure with your fingers. If an area is uneven, give its shortest part.",
        "Saçı düz çekip parmaklarınızla ölçün. Uzunluk eşit değilse en kısa yeri esas alın.",
      )}
    </p>
  </hgroup>
  <TodaySlider area={:top}/>
  <TodaySlider area={:sides}/>
  <LastFadeChoices/>
  <TodaySlider area={:beard}/>
  if visit.today.beard > 0 { <BeardShapeChoices/> }
  <Likeness looks={visit.looks}/>
}

view TodaySlider(area: Area) {
  <LengthSlider
    label={spoken(names.area_name(area))}
    notch={visit.today.notch(area)}
    on.slide={visit.set_today(area, value)}
  >
    if area == :sides and visit.last_fade is not none {
      <b>{either("The hair above the fade: ", "Geçişin üstündeki saç: ")}</b>
    }
    {spoken(names.rule_of_thumb(visit.today.at(area)))}
  </LengthSlider>
}

view LastFadeChoices() {
  <Choices
    name="last-fade"
    legend={either("Your last fade", "Önceki geçişiniz")}
    items={Fade.all}
    chosen={visit.last_fade?.height else :off}
    on.choose={visit.set_last_fade(value)}
  >
    view face(fade) {
      <FadeSketch fade={fade}/>
      {spoken(names.fade_name(fade))}
    }
  </Choices>
  if visit.last_fade is some(last) {
    <LengthSlider
      label={either("Its shortest part", "En kısa yeri")}
      notch={last.edge}
      available={visit.today.sides}
      on.slide={visit.set_edge(value)}
    >
      if visit.todays_plan.last_fade is none {
        {
          either(
            "As long as the sides, so it counts as no fade",
            "Yanlarla aynı boyda, geçiş yok sayılır",
          )
        }
      } else {
        {spoken(names.rule_of_thumb(length_of(last.edge)))}
      }
    </LengthSlider>
  }
}

view BeardShapeChoices() {
  <Choices
    name="shape-today"
    legend={either("Your beard today", "Bugünkü sakalınız")}
    items={BeardShape.all}
    chosen={visit.shape_today}
    on.choose={visit.set_shape_today(value)}
  >
    view face(shape) {
      <BeardSketch shape={shape}/>
      {spoken(names.beard_shape_name(shape))}
    }
  </Choices>
}

view Likeness(looks: Appearance) {
  <Choices
    name="texture"
    legend={either("Hair type", "Saç tipi")}
    items={Texture.all}
    chosen={looks.texture}
    on.choose={visit.set_looks(Appearance { ..visit.looks, texture: value })}
  >
    view face(texture) { {spoken(names.texture_name(texture))} }
  </Choices>
  <Choices
    name="hair-color"
    legend={either("Hair colour", "Saç rengi")}
    items={HairColor.all}
    chosen={looks.hair}
    on.choose={visit.set_looks(Appearance { ..visit.looks, hair: value })}
  >
    view face(hair) {
      <Swatch hex={hair.hex} name={spoken(names.hair_color_name(hair))}/>
    }
  </Choices>
  <Choices
    name="skin-tone"
    legend={either("Skin tone", "Ten rengi")}
    items={SkinTone.all}
    chosen={looks.skin}
    on.choose={visit.set_looks(Appearance { ..visit.looks, skin: value })}
  >
    view face(skin) {
      <Swatch hex={skin.hex} name={spoken(names.skin_tone_name(skin))}/>
    }
  </Choices>
}
