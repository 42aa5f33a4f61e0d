// Tells a teacher whether their dates work, and offers some that do.
import ../../../share/fitting
import ../../../share/load { Overload }
import ../../../share/plan { Part, Plan }
import ../../../share/planner { Planner }
import ../../../share/words
import ../../../share/work { Work }

// `on.accept` is given the work with the dates that were suggested, and `on.fit` the work with
// its nights fitted.
pub view Verdict(
  plan: Plan,
  id: Text?,
  planner: Planner,
  work: Work,
  on.accept: Work,
  on.fit: Work,
) {
  live overloads = planner.room.overloads(work)
  live pace = words.pace(work, planner.room.nights)

  if planner.problem(work) is some(problem) {
    <div class="verdict unusable">
      <strong>{problem.message}</strong>
      if problem is not :over_the_total {
        <Suggestion planner={planner} work={work} on.accept={on.accept(value)}/>
      }
    </div>
  } else if not @overloads.is_empty() {
    fit = fitting.fit(planner, work)
    <div class="verdict too-much">
      <strong>"This would overload {@overloads.size.with_noun("group", "groups")}."</strong>
      <OverloadList overloads={@overloads} plan={plan} id={id}/>
      match fit {
        :fitted(fitted) => <button type="button" on.click={on.fit(fitted)}>
          "Fit around other work"
        </button>
        :too_many(minutes) => <p>
          "It has {minutes.with_noun("minute", "minutes")} too many to fit around other work."
        </p>
      }
      <Suggestion
        planner={planner}
        work={work}
        offers_fit={fit is :fitted(_)}
        on.accept={on.accept(value)}
      />
    </div>
  } else {
    <div class="verdict fits">
      <strong>"This needs no approval."</strong>
      <p>"It comes to {@pace}."</p>
      if not planner.room.groups.any(it => it.group.takes(work.subject_id)) {
        <p>"No group takes this subject yet, so it won't show in the charts."</p>
      }
    </div>
  }
}

// With a `plan`, this names the work on each group's worst night, apart from the assignment `id`.
pub view OverloadList(overloads: List<Overload>, plan: read Plan? = none, id: Text? = none) {
  <ul class="overloads">
    for overload in overloads {
      worst = overload.nights.min_by(it => (-it.minutes, it.night)) else continue
      <li>
        <b>"{overload.group} ({overload.students.with_noun("student", "students")}): "</b>
        "{overload.nights.size.with_noun("night", "nights")} over, "
        "reaching {worst.minutes} min on {words.day(worst.night)}"
        others = plan?.others_on(worst.night, overload.group, id) else []
        if not others.is_empty() {
          <small>" Also that night: {others.map(describe).join(", ")}"</small>
        }
      </li>
    }
  </ul>
}

fn describe(part: Part) -> Text {
  words.whose_work(part.assignment.teacher, part.assignment.details.title, part.minutes)
}

// Under an offer to fit the work, "No due date fits" would read as a contradiction.
view Suggestion(planner: Planner, work: Work, offers_fit: Bool = false, on.accept: Work) {
  if planner.nearest_due(work) is some(due) {
    <p>"The nearest due date that fits is {words.day(due)}."</p>
    <button type="button" on.click={on.accept(Work { ..work, due })}>"Use {words.day(due)}"</button>
  } else if planner.postponed(work) is some(later) {
    if offers_fit {
      <p>"Starting later would also work."</p>
    } else {
      <p>"No due date fits with this start date, but starting later does."</p>
    }
    <button type="button" on.click={on.accept(later)}>
      "Use {words.period(later.start, later.due)}"
    </button>
  } else if offers_fit {
    <p>"You could also try another start date, or fewer minutes."</p>
  } else {
    <p>"No due date fits. Try another start date, or fewer minutes."</p>
  }
}
