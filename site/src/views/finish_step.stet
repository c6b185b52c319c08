// The finishing services, each with a line for the visitor who has never had it.
import icons { Icon }
import ../rules/cut { Service }
import ../state/language { either, spoken }
import ../state/visit
import ../words/names

table service_icon(service: Service) -> icons.Drawing {
  :wash      => icons.shower_head
  :hot_towel => icons.heater
  :ear_flame => icons.flame
  :eyebrows  => icons.eye_closed
  :nose_wax  => icons.droplet
  :mask      => icons.sparkles
  :massage   => icons.hand
  :cologne   => icons.citrus
}

pub view FinishStep() {
  <hgroup>
    <h2>{either("Finish it the Turkish way", "Son dokunuşlar")}</h2>
    <p>
      {either(
        "Only what you tick goes on the card. Ask the barber what each one costs.",
        "Karta yalnızca işaretledikleriniz yazılır. Ücretleri berberinize sorun.",
      )}
    </p>
  </hgroup>
  <div class="services">
    for service in Service.all {
      <label>
        <Icon name={service_icon(service)}/>
        <span>
          <b id="service-{Int(service)}">{spoken(names.service_name(service))}</b>
          <small id="about-{Int(service)}">{spoken(names.about_service(service))}</small>
        </span>
        <input
          type="checkbox"
          aria-labelledby="service-{Int(service)}"
          aria-describedby="about-{Int(service)}"
          checked={visit.wanted.services.has(service)}
          on.change={visit.set_service(service, checked)}
        />
      </label>
    }
  </div>
}
