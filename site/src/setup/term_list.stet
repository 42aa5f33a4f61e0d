import calls
import icons { Icon }
import ../../../share/words
import ../../../share/plan { ListedTerm }
import ../../../src/terms
import ../remove_button { RemoveButton }

pub view TermList(all_terms: List<ListedTerm>) {
  <section id="terms" class="card stack">
    <header class="row">
      <h2>"Terms and limits"</h2>
      <a class="button end" href="/setup/new-term"><Icon name={icons.plus}/>"Add a term"</a>
    </header>
    if all_terms.is_empty() {
      <p class="empty">"Start with a term: its dates, its breaks and its nightly limit."</p>
    }
    <ul class="list">
      for listed in all_terms { <TermRow listed={listed}/> }
    </ul>
  </section>
}

view TermRow(listed: ListedTerm) {
  live term = listed.term
  live decision = calls.deciding_on(listed)

  <li>
    <div>
      <strong>{@term.name}</strong>
      <small>
        "{words.period(@term.first_day, @term.last_day)}, {@term.last_day.year} · "
        {@term.nights().size.with_noun("school night", "school nights")}
      </small>
    </div>
    <span class="badge primary">"{@term.nightly_limit} min a night"</span>
    <a
      class="button ghost icon"
      href="/setup/terms/{listed.id}"
      aria-label="Edit {@term.name}"
      data-tip="Edit"
    >
      <Icon name={icons.pencil}/>
    </a>
    <RemoveButton name={@term.name} on.remove={await Server.terms.remove(@decision.seen)}/>
  </li>
}
