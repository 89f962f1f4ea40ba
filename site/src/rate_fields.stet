// The fields for a draft's tables.
import editing { Draft }
import icons { Icon }
import ../../share/rates { Age, AgeBand, AgeBands, ConstructionRates, Rates }

pub view RateFields(edit rates: Draft<Rates>) {
  <div class="pair">
    <div>
      <label>
        "Base price" <DollarInput aria-label="Base price" value={edit @rates.base} required/>
      </label>
    </div>
    <div>
      <label>
        "Renewal cap" <PercentInput aria-label="Renewal cap" value={edit @rates.cap} required/>
      </label>
    </div>
    <div>
      <label>
        "Minimum premium"
        <DollarInput aria-label="Minimum premium" placeholder="none" value={edit @rates.minimum}/>
      </label>
    </div>
  </div>
  <AgeFields bands={edit @rates.ages}/>
  <ConstructionFields rows={edit @rates.constructions}/>
}

view AgeFields(edit bands: Draft<AgeBands>) {
  // A new band begins where the last one ends.
  fn add_band() {
    last_age = @bands.last()?.oldest.value()
    edit band = @bands.add()
    band.id.set(Random.below(1 << 50))
    if last_age is some(age) and Age.of(age + 1) is some(next) { band.youngest.set(next) }
  }

  <div class="rows">
    <h3>"Age bands"</h3>
    <div class="band muted" aria-hidden="true">
      <small>"From age"</small><small>"To age"</small><small>"Multiplier"</small>
    </div>
    for i, band in @bands {
      <BandFields band={edit @bands[i]} name="Band {i + 1}" on.remove={_ = @bands.remove(i)}/>
    }
    <button type="button" class="ghost small" form-part={edit @bands} on.click={add_band()}>
      <Icon name={icons.plus}/>"Add a band"
    </button>
  </div>
}

view BandFields(edit band: Draft<AgeBand>, name: Str, on.remove) {
  <div class="band">
    <input aria-label="{name} from age" inputmode="numeric" value={edit @band.youngest} required/>
    <input
      aria-label="{name} to age"
      inputmode="numeric"
      placeholder="and up"
      value={edit @band.oldest}
    />
    <label>
      <PercentInput aria-label="{name} multiplier" value={edit @band.multiplier} required/>
    </label>
    <button type="button" class="ghost icon" aria-label="Remove {name}" on.click={on.remove()}>
      <Icon name={icons.x}/>
    </button>
  </div>
}

view ConstructionFields(edit rows: Draft<ConstructionRates>) {
  <div class="rows">
    <h3 tabindex="-1" form-part={edit @rows}>"Construction"</h3>
    <small class="muted">"Leave a type blank to give it no price."</small>
    for i, row in @rows {
      label = row.construction.value()?.label else continue
      <div>
        <label class="construction">
          {label}
          <PercentInput aria-label={label} placeholder="no price" value={edit @rows[i].multiplier}/>
        </label>
      </div>
    }
  </div>
}

view DollarInput(...input) {
  <span class="input"><span>"$"</span><input inputmode="decimal" .../></span>
}

view PercentInput(...input) {
  <span class="input"><input inputmode="decimal" .../><span>"%"</span></span>
}
