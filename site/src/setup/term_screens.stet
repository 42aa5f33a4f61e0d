// The forms that add a term and change one.
import drafts
import editing { Draft }
import icons { Icon }
import locale
import router
import text_search
import widgets/combobox
import ../../../share/plan { Plan }
import ../../../share/term { Break, Term, Weekday, Weekdays }
import ../../../src/calendar
import ../../../src/terms
import ../assignments/verdict { OverloadList }
import ../layout { Field, Shell }

view NewTermScreen() at "/setup/new-term" in Shell {
  live zones = await Server.terms.time_zones()
  var draft =
    Draft<Term>.blank().preset((edit new) => new.time_zone.set(locale.zone_name() else "UTC"))

  <title>"New term"</title>
  <h1>"New term"</h1>
  <form
    class="card term-form"
    edits={edit @draft}
    key="new"
    on.submit={
      _ = await Server.terms.add(form)
      router.push("/setup")
    }
  >
    <drafts.Autosave name="term"/>
    <TermFields draft={edit @draft} zones={@zones}/>
  </form>
}

view EditTermScreen(id: Text) at "/setup/terms/{id}" in Shell {
  live saved = await Server.terms.one(id)
  live plan = await Server.calendar.plan(id)
  live zones = await Server.terms.time_zones()
  var draft = Draft.of(@saved)

  <title>"Edit {@saved.name}"</title>
  <h1>"Edit {@saved.name}"</h1>
  <form
    class="card term-form"
    edits={edit @draft}
    key={id}
    on.submit={
      await Server.terms.update(id, form)
      router.push("/setup")
    }
  >
    <drafts.Autosave name="term"/>
    <TermFields draft={edit @draft} zones={@zones} saved_plan={@plan}/>
  </form>
}

view TermFields(edit draft: Draft<Term>, zones: List<Text>, saved_plan: Plan? = none) {
  <div class="fields">
    <Field label="Name" value={edit @draft.name} placeholder="Spring term" required/>
    <Field label="First day" type="date" value={edit @draft.first_day} required/>
    <Field label="Last day" type="date" value={edit @draft.last_day} required/>
  </div>
  <div class="fields">
    <Field
      label="Nightly limit, in minutes"
      type="number"
      value={edit @draft.nightly_limit}
      required
    />
    <ZoneField zone={edit @draft.time_zone} zones={zones}/>
  </div>
  <WeekdayBoxes legend="School days" noun="day" weekdays={edit @draft.school_days}/>
  <WeekdayBoxes legend="Nights for homework" noun="night" weekdays={edit @draft.homework_nights}/>
  <fieldset>
    <legend>"Breaks and holidays"</legend>
    for i, pause in @draft.breaks {
      <BreakFields pause={edit @draft.breaks[i]} on.remove={_ = @draft.breaks.remove(i)}/>
    }
    <div>
      <button type="button" on.click={@draft.breaks.add().id.set(Random.below(1 << 50))}>
        <Icon name={icons.plus}/>
        "Add a break"
      </button>
    </div>
  </fieldset>
  <div id="verdict" role="status">
    if saved_plan is some(plan) and @draft.value() is some(changed) {
      <OverloadWarning plan={plan} changed={changed}/>
    }
  </div>
  <footer>
    <button class="primary">"Save term"</button>
    <button
      type="button"
      class="ghost"
      on.click={
        form.reset()
        router.push("/setup")
      }
    >
      "Cancel"
    </button>
  </footer>
}

view OverloadWarning(plan: Plan, changed: Term) {
  live overloads = plan.overloads_under(changed)

  if @overloads.is_empty() { return }
  <div class="verdict too-much">
    <strong>"This would overload {@overloads.size.with_noun("group", "groups")}."</strong>
    <OverloadList overloads={@overloads}/>
    <p>"You can still save it. The assignments keep their dates until their teachers move them."</p>
  </div>
}

view ZoneField(edit zone: Draft<Text>, zones: List<Text>) {
  live matches = zones.filter(name => text_search.contains(name, @zone.text().replace(" ", "_")))

  <div class="labeled">
    <label for="zone">"The school's time zone"</label>
    <combobox.Combobox
      id="zone"
      text={@zone.text()}
      options={@matches[..min(@matches.size, 50)]}
      on.input={@zone.set(value)}
      on.pick={@zone.set(value)}
    >
      view row(name) { {name} }
    </combobox.Combobox>
  </div>
}

view WeekdayBoxes(legend: Str, noun: Str, edit weekdays: Draft<Weekdays>) {
  <fieldset>
    <legend>{legend}</legend>
    <div class="row weekdays">
      for weekday in Weekday.all {
        <label>
          <input
            type="checkbox"
            aria-label="{weekday.label} {noun}"
            value={weekday}
            checked={edit @weekdays}
          />
          {weekday.label}
        </label>
      }
    </div>
  </fieldset>
}

view BreakFields(edit pause: Draft<Break>, on.remove) {
  <div class="break-fields">
    <div class="fields">
      <Field label="Break" value={edit @pause.name} placeholder="Half term" required/>
      <Field label="From" type="date" value={edit @pause.first_day} required/>
      <Field label="Through" type="date" value={edit @pause.last_day} required/>
    </div>
    <button type="button" class="ghost icon" aria-label="Remove this break" on.click={on.remove()}>
      <Icon name={icons.x}/>
    </button>
  </div>
}
