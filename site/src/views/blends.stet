// The guards that the page has worked out, and the dialog where the barber says which he owns.
import icons { Icon }
import widgets/dialog
import ../head/appearance { darkness }
import ../rules/kit { Blade }
import ../rules/plan { Pass, has_tool }
import ../state/language { either, spoken }
import ../state/shop
import ../state/visit
import ../words/advice
import ../words/names
import ./clipboard { copy_out }
import ./links { shop_link }

pub view Blends() {
  var is_kit_open = false

  <section class="blends">
    <header>
      <h3>{either("Guards for the blend", "Geçiş için taraklar")}</h3>
      <button class="link" on.click={@is_kit_open = true}>
        {either("Barber's guards", "Berberin tarakları")}
      </button>
    </header>
    <Ladder title={either("Fade", "Geçiş")} passes={visit.todays_plan.fade_passes()}/>
    <Ladder
      title={either("Into the top", "Üste bağlama")}
      passes={visit.todays_plan.crown_passes()}
    />
    for i, note in advice.blend_notes(visit.todays_plan) key i {
      <p class="caution">{spoken(note)}</p>
    }
    if @is_kit_open { <KitDialog on.close={@is_kit_open = false}/> }
  </section>
}

view Ladder(title: Str, passes: [Pass]) {
  <div class="ladder">
    <h4>{title}</h4>
    if passes.is_empty() {
      <p class="muted">{either("Nothing to blend", "Geçiş gerekmiyor")}</p>
    } else if not has_tool(passes) {
      <p class="muted">{spoken(names.leave_as_it_is)}</p>
    } else {
      <ol aria-label={title}>
        for i, pass in passes key i {
          <li style.--depth={darkness(pass.length)}>
            <b>{spoken(names.tool_name(pass.tool))}</b>
            " "
            <small>{spoken(names.millimetres(pass.length))}</small>
          </li>
        }
      </ol>
    }
  </div>
}

view KitDialog(on.close) {
  <dialog.Dialog aria-labelledby="kit-title" on.close={on.close()}>
    <h2 id="kit-title">
      {either("Which guards does the barber own?", "Berberde hangi taraklar var?")}
    </h2>
    <p class="muted">
      {either(
        "Cuts and blends use only the guards that are ticked. This browser remembers them.",
        "Kesim ve geçişlerde yalnızca işaretli taraklar kullanılır. Seçiminiz bu tarayıcıda saklanır.",
      )}
    </p>
    <div class="guards">
      for guard in Blade.all.filter(blade => blade.is_guard()) {
        <label>
          <input
            type="checkbox"
            checked={shop.guards.owns(guard)}
            on.change={shop.set_owned(guard, checked)}
          />
          {spoken(names.blade_with_length(guard))}
        </label>
      }
    </div>
    <footer>
      <button on.click={await copy_out(shop_link(shop.guards))}>
        <Icon name={icons.link}/>
        {either("Copy shop link", "Dükkân linkini kopyala")}
      </button>
      <button class="primary" on.click={on.close()}>{either("Done", "Tamam")}</button>
    </footer>
  </dialog.Dialog>
}
